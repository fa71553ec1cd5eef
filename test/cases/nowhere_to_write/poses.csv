j1,j2,j3,j4,x,y,z
68.409,-74.391,109.053,30.906,945.331083,-348.255476,-205.623880
1.072,-57.998,85.246,-73.918,704.641829,56.533423,-180.539386
78.226,65.787,98.575,-35.956,1604.949641,-353.245079,-217.822186
73.597,13.026,158.817,62.648,1326.391741,-583.396300,-264.754042
1.507,-15.49,107.804,-12.412,645.802352,-128.652445,-197.952759
-60.962,-35.08,146.267,-82.217,906.034227,505.626709,-256.513486
-81.662,22.743,50.478,6.232,864.841547,517.966455,-159.391845
-5.177,-28.288,179.51,-54.797,645.055755,-14.796226,-271.606442
-15.697,-53.519,113.88,-40.265,716.116279,220.899630,-212.498271
-25.95,44.45,57.72,10.535,687.248315,-123.241776,-149.119028
72.777,-71.824,11.09,-48.804,1006.313862,-426.384631,-108.379029
47.729,20.778,42.735,-30.408,1148.159092,-577.405398,-142.368651
-58.043,-7.377,7.706,35.513,807.143801,466.703481,-113.810959
71.267,81.853,132.278,82.776,1535.869082,-365.894325,-248.939493
-86.726,-37.981,173.881,49.543,1231.674999,609.281972,-297.339232
-16.123,79.796,111.692,57.227,868.652672,-280.777395,-206.528406
-37.186,-55.545,79.946,-65.441,828.376379,394.955342,-185.501312
-21.306,83.126,59.635,-88.309,934.249566,-240.133085,-157.266762
-81.937,-59.478,141.074,-24.71,1251.654538,589.269689,-264.788827
-37.74,-72.522,176.715,-13.689,938.870432,440.829583,-286.869154
