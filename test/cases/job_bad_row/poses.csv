j1,j2,j3,j4,x,y,z
68.409,-74.391,109.053,30.906,945.331083,-348.260816,-205.618077
1.072,-57.998,85.246,-73.918,704.620225,56.533010,-180.571948
78.226,65.787,98.575,-35.956,1604.994448,-353.268892,-217.825692
73.597,13.026,158.817,62.648,1326.403042,-583.462468,-264.767702
1.507,-15.49,107.804,-12.412,645.766732,-128.657768,-197.923714
-60.962,-35.08,146.267,-82.217,906.032367,505.626072,-256.512709
-81.662,22.743,50.478,6.232,864.827761,517.957529,-159.392509
-5.177,-28.288,179.51,-54.797,645.050330,-14.848390,-271.595429
-15.697,-53.519,113.88,-40.265,716.142701,220.885019,-212.431743
-25.95,44.45,57.72,10.535,687.265316,-123.238362,-149.120663
72.777,-71.824,11.09,-48.804,1006.253464,-426.365986,-108.385839
47.729,20.778,42.735,-30.408,1148.136920,-577.373579,-142.368571
-58.043,-7.377,7.706,35.513,807.149806,466.680179,-113.752014
71.267,81.853,132.278,82.776,1535.872147,-365.882876,-248.915644
-86.726,-37.981,173.881,49.543,1231.677709,609.272733,-297.365059
-16.123,79.796,111.692,57.227,868.620615,-280.710507,-206.509181
