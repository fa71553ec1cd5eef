j1,j2,j3,j4,j5,j6,x,y,z
-37.839,-86.132,60.764,10.162,25.613,-56.537,1141.736924,92.778555,101.045137
88.658,64.79,-68.24,-30.115,39.867,38.015,1462.499809,-588.460750,19.521178
78.559,-14.021,59.406,30.655,-35.394,15.765,1325.428935,-318.219785,-23.635523
68.846,62.316,0.951,16.02,-83.785,-46.307,1180.269566,-565.497269,-159.409621
53.533,-15.423,-58.859,8.784,36.547,31.407,1330.527329,-56.903858,586.918808
-22.553,-10.987,1.517,50.12,3.769,-19.214,876.017665,-2.684972,324.497023
-1.855,-84.677,-82.172,36.609,86.974,16.773,1795.589106,73.243481,46.986390
-19.152,-59.337,0.403,86.774,48.694,7.131,1405.365264,-114.548108,443.628562
64.852,-48.208,2.479,81.444,14.003,-7.356,1377.143653,-23.611976,491.078971
-41.53,8.639,82.281,-88.972,51.058,57.687,1273.048264,166.872978,-186.423372
69.512,43.291,55.645,3.362,11.044,-13.304,1269.808930,-62.600998,-296.593036
-79.898,66.602,12.6,-54.029,0.85,-2.713,1109.109979,346.821155,-400.034008
-25.778,-27.706,6.926,22.228,20.241,-7.534,982.040196,9.806292,320.299169
-84.965,-48.671,-58.102,15.203,64.982,53.719,1295.825649,-223.203928,487.098003
53.478,56.959,-44.047,61.514,31.16,-75.018,1161.913384,-590.356352,-18.029792
-86.996,-87.379,46.006,-45.079,-70.292,22.464,1179.033918,-63.792376,327.898570
-28.004,-77.487,-61.267,4.928,-59.734,-40.875,1976.460537,-29.431477,136.549749
38.086,-8.154,-32.04,-4.721,-85.746,-20.42,1244.986597,-52.566401,633.098539
-14.235,-56.153,-70.423,71.967,1.821,-52.364,1797.830729,48.569547,437.155955
19.017,57.067,-86.253,-86.784,-63.637,39.39,922.400917,-423.526088,324.194283
-61.159,36.829,32.072,8.046,-50.292,85.607,854.393349,331.810651,-115.747701
53.606,2.988,-49.825,26.731,-18.918,13.652,1242.461720,-224.527049,627.180727
-32.176,23.571,-79.419,-36.251,84.223,67.596,927.699173,159.892969,411.190728
-34.85,64.533,-34.135,79.072,43.892,-15.089,652.000121,32.230868,-65.014073
