j1,j2,j3,j4,j5,j6,x,y,z
31.406,-57.268,70.843,53.417,42.192,73.187,1234.901656,-198.458413,54.759680
47.319,52.155,-26.318,86.576,83.142,-60.987,1237.824136,-458.401461,18.929891
45.721,38.727,-6.947,5.464,-1.797,76.47,1070.770425,-548.730552,5.217894
0.151,59.674,-26.294,68.913,71.946,-7.018,860.358033,-293.800906,-41.251814
12.187,75.659,40.279,-2.41,-50.074,-31.56,1076.745849,-74.161047,-457.244955
35.923,-60.107,73.429,-41.735,74.048,-34.279,1141.964737,76.511632,-32.250172
82.325,37.117,0.765,3.195,27.255,15.83,1406.882342,-415.500877,-134.684106
-33.868,-52.593,2.14,78.148,22.188,-76.432,1196.695870,-22.988327,449.552176
57.672,40.671,73.378,-55.548,44.061,-79.423,1105.018146,13.712320,-219.113220
27.524,-40.842,-49.209,67.588,-70.872,4.025,1420.075891,359.058665,548.752720
63.71,-45.93,-52.114,68.505,-13.875,39.053,1339.004304,424.237493,568.389691
-84.263,-24.776,-59.061,31.098,-75.077,81.821,1447.012006,-226.525484,540.342471
-85.438,41.296,-86.194,-43.976,56.404,-61.719,1223.755801,500.454848,373.767704
-56.927,34.469,-20.598,-82.231,88.2,-62.744,1032.399830,426.673287,192.381943
-83.472,-28.044,20.743,43.643,-69.639,-29.302,1242.753191,325.130832,389.291345
-84.454,-9.242,47.875,43.19,72.364,46.019,1035.251798,158.780054,6.411439
65.24,36.962,-4.9,-49.405,28.949,-33.065,1112.289142,-463.919959,-53.157117
-71.631,-9.392,67.457,-67.043,15.292,-19.269,1203.771582,257.018864,-152.234499
2.664,-64.111,82.752,-43.363,19.094,-14.444,1084.026382,35.824755,-87.960803
-86.754,10.431,-64.698,-79.779,-83.96,-60.99,1090.516185,130.106909,594.872525
-72.743,24.314,1.487,87.024,78.143,89.015,850.237059,331.511994,152.512368
-48.155,-9.954,-44.859,16.423,22.35,54.037,1071.808698,66.425425,591.064554
37.71,-43.81,-13.857,4.714,-89.132,-83.61,1329.445687,247.066593,539.637235
-16.429,-69.989,40.279,-46.644,-72.041,-57.283,1280.696716,-31.953567,404.079902
