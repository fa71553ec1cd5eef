j1,j2,j3,j4,j5,j6,x,y,z
-48.045,-48.444,-50.619,-7.271,-37.839,-86.132,1649.316748,41.009055,414.822733
60.764,10.162,25.613,-56.537,88.658,64.79,1269.925371,877.243077,-634.740141
-68.24,-30.115,39.867,38.015,78.559,-14.021,1841.935430,-437.066318,-242.735627
59.406,30.655,-35.394,15.765,68.846,62.316,1258.945295,849.994176,-561.610215
0.951,16.02,-83.785,-46.307,53.533,-15.423,1788.892171,403.737144,64.294598
-58.859,8.784,36.547,31.407,-22.553,-10.987,1825.036845,-206.164326,-604.209710
1.517,50.12,3.769,-19.214,-1.855,-84.677,1576.034921,359.508602,-991.535741
-82.172,36.609,86.974,16.773,-19.152,-59.337,1444.443467,32.753418,-750.980096
0.403,86.774,48.694,7.131,64.852,-48.208,834.195035,24.135875,-909.489295
2.479,81.444,14.003,-7.356,-41.53,8.639,1099.208888,147.695468,-1010.170149
82.281,-88.972,51.058,57.687,69.512,43.291,1065.814227,359.413406,298.532366
55.645,3.362,11.044,-13.304,-79.898,66.602,1308.197732,754.622553,-485.058138
12.6,-54.029,0.85,-2.713,-25.778,-27.706,1635.328911,485.807692,299.117779
6.926,22.228,20.241,-7.534,-84.965,-48.671,1687.350770,379.067350,-732.055429
-58.102,15.203,64.982,53.719,53.478,56.959,1623.546519,-78.463857,-745.420695
-44.047,61.514,31.16,-75.018,-86.996,-87.379,1342.471669,87.946221,-1090.191648
46.006,-45.079,-70.292,22.464,-28.004,-77.487,1206.115777,323.895280,363.290789
-61.267,4.928,-59.734,-40.875,38.086,-8.154,1938.458263,-322.000921,70.592404
-32.04,-4.721,-85.746,-20.42,-14.235,-56.153,1816.873850,113.477273,165.660127
-70.423,71.967,1.821,-52.364,19.017,57.067,1516.406461,-43.098891,-1142.266423
-86.253,-86.784,-63.637,39.39,-61.159,36.829,1330.145146,285.072732,322.914845
32.072,8.046,-50.292,85.607,53.606,2.988,1561.453293,676.308790,-185.826187
-49.825,26.731,-18.918,13.652,-32.176,23.571,1934.053421,-164.826518,-591.584321
-79.419,-36.251,84.223,67.596,-34.85,64.533,1684.898181,-345.964897,-218.169063
