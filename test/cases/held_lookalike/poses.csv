j1,j2,j3,j4,j5,j6,x,y,z
-37.839,-86.132,60.764,10.162,25.613,-56.537,1031.614038,96.477039,160.847112
88.658,64.79,-68.24,-30.115,39.867,38.015,1427.462043,-708.653674,13.340285
78.559,-14.021,59.406,30.655,-35.394,15.765,1254.797718,-421.567965,-17.561067
68.846,62.316,0.951,16.02,-83.785,-46.307,1171.399282,-648.261824,-65.699436
53.533,-15.423,-58.859,8.784,36.547,31.407,1270.772621,-113.487317,681.482977
-22.553,-10.987,1.517,50.12,3.769,-19.214,772.467484,47.144514,374.512498
-1.855,-84.677,-82.172,36.609,86.974,16.773,1832.574950,52.995958,165.065504
-19.152,-59.337,0.403,86.774,48.694,7.131,1321.463243,-161.479686,524.092620
64.852,-48.208,2.479,81.444,14.003,-7.356,1339.879214,-113.407062,570.302256
-41.53,8.639,82.281,-88.972,51.058,57.687,1246.583005,262.529644,-263.044923
69.512,43.291,55.645,3.362,11.044,-13.304,1250.745678,-81.842413,-419.012602
-79.898,66.602,12.6,-54.029,0.85,-2.713,1043.995406,390.479468,-497.874612
-25.778,-27.706,6.926,22.228,20.241,-7.534,874.468100,44.617513,374.490212
-84.965,-48.671,-58.102,15.203,64.982,53.719,1291.760984,-129.940627,570.827575
53.478,56.959,-44.047,61.514,31.16,-75.018,1169.882529,-715.392549,-12.930034
-86.996,-87.379,46.006,-45.079,-70.292,22.464,1165.091505,-152.851859,415.042254
-28.004,-77.487,-61.267,4.928,-59.734,-40.875,2058.146625,-48.375917,43.341401
38.086,-8.154,-32.04,-4.721,-85.746,-20.42,1310.075669,42.309502,682.878657
-14.235,-56.153,-70.423,71.967,1.821,-52.364,1895.418851,99.006646,497.637567
19.017,57.067,-86.253,-86.784,-63.637,39.39,997.755860,-500.282917,388.565061
-61.159,36.829,32.072,8.046,-50.292,85.607,828.929496,438.969900,-175.595749
53.606,2.988,-49.825,26.731,-18.918,13.652,1172.914739,-223.261989,731.510480
-32.176,23.571,-79.419,-36.251,84.223,67.596,903.748625,280.617684,387.215807
-34.85,64.533,-34.135,79.072,43.892,-15.089,549.560250,25.784833,-136.957997
-44.576,-88.474,68.169,-83.175,57.495,83.196,1238.197580,300.807803,139.438230
12.651,-59.127,66.201,85.28,36.724,1.597,1114.183510,-258.600473,85.233515
-21.966,-27.552,-52.963,31.348,-12.069,-55.059,1435.550736,75.983648,758.433644
-71.204,29.872,-36.707,-0.036,-31.438,66.892,874.701254,538.371803,456.672439
71.942,-86.743,-53.846,-31.007,87.669,50.886,1123.662688,437.283172,283.427103
-28.963,-51.655,31.402,60.786,77.794,-28.107,1094.389720,-167.616994,186.508027
68.831,33.68,-2.79,87.391,-47.765,40.584,1054.096107,-571.402151,6.901698
-74.758,-59.455,73.978,-51.666,46.641,18.038,1260.019651,305.962375,-97.969953
61.404,-23.741,-28.749,-37.581,66.136,18.717,1095.436196,-175.679736,446.630688
81.775,69.708,-65.638,9.211,-71.231,-82.955,1368.623290,-620.281402,342.199800
-76.825,65.91,51.861,59.131,-28.638,20.733,1278.199691,180.210124,-491.169317
50.743,-21.953,12.741,-49.731,-75.286,-41.99,1394.355830,-239.917753,495.072054
70.338,11.6,76.512,-7.602,-40.107,51.663,1283.437778,-281.736019,-290.225323
58.998,-87.771,30.674,-73.497,-69.282,69.311,1550.027578,158.406814,354.876253
-82.796,-46.866,87.869,-14.218,-69.2,-59.871,1073.323747,289.246532,107.898510
-46.544,43.921,-71.49,73.938,-21.91,84.648,759.611236,410.955664,498.127825
