j1,j2,j3,j4,j5,j6,x,y,z
-0.007,0.007,0.005,-0.005,-0.0,-0.001,1471.881177,-128.16415,169.342987
107.445,-10.757,36.719,-159.326,-12.015,79.754,2083.314624,-265.347708,-63.187712
128.457,-75.106,-66.438,13.252,96.613,-42.766,1585.536337,265.407093,157.825613
-19.876,-0.67,-37.368,-86.123,-61.868,-14.543,1613.48691,-53.877353,476.226672
108.025,9.033,19.921,-100.51,108.36,129.581,1975.079891,-328.772907,55.729158
139.661,-12.463,46.205,54.498,-43.259,31.529,2264.966952,-125.097009,11.012812
1.691,14.24,-65.166,-82.323,65.429,-30.847,1641.094029,139.387259,418.678597
-40.095,-9.766,1.18,89.102,4.606,-38.428,1501.85546,126.042001,269.185803
-146.084,32.541,67.646,29.819,-23.408,-118.674,2056.161223,123.559599,-368.13108
115.293,-42.852,1.928,144.79,17.115,-14.713,1984.924569,67.857498,479.974828
0.009,-0.01,0.006,0.006,0.008,0.005,1472.056774,-128.262076,169.431553
-142.041,59.202,9.8,-96.051,1.039,-5.427,2179.75536,391.928141,-420.556586
12.313,19.758,15.743,-13.393,-103.846,-97.342,1500.803747,-171.652882,176.918985
95.071,50.63,-34.259,109.358,38.085,-150.036,2248.952107,-511.537805,-47.402547
81.788,-40.071,-54.672,39.937,-34.227,-154.974,1727.788889,370.362678,480.600179
67.709,-7.248,-24.92,-8.393,-104.8,-40.839,1916.213636,-49.54256,518.656691
-125.196,63.971,1.416,-93.091,23.243,114.134,2026.317676,484.237058,-440.736869
-108.727,32.737,24.945,14.305,-61.468,171.214,1942.80741,570.051619,-62.588011
-88.577,23.761,-14.714,24.271,-39.326,47.141,1677.362164,584.04501,217.808642
-61.956,57.362,-26.549,140.572,53.645,-30.178,1356.174688,386.986649,17.936611
0.008,-0.009,0.006,0.009,0.001,-0.007,1472.066802,-128.26699,169.452488
-39.05,-24.491,-41.193,55.729,-14.751,-110.117,1896.331629,142.374162,552.789171
-65.257,-0.032,-24.452,118.919,87.929,-173.487,1600.358251,153.199808,411.162934
-51.489,-45.915,24.424,108.064,95.081,-56.214,1824.66598,-82.753838,230.74135
-4.96,77.681,-37.15,72.149,-91.37,-118.91,1340.588194,81.612511,-198.046711
109.162,-21.103,-22.36,-66.811,80.832,37.434,1903.767906,-144.547064,297.679204
-116.689,8.187,-55.402,-147.476,-93.897,131.821,1876.063606,317.932934,252.634232
90.209,-19.514,9.909,-88.411,-92.016,-83.979,2134.238888,-87.855093,305.080156
136.022,-6.757,-31.194,91.845,72.109,-175.543,2211.050034,76.23857,415.308319
-147.192,-41.659,68.342,-25.276,-84.577,-119.742,2021.340061,227.922192,146.042376
-0.008,0.008,-0.002,0.009,0.008,-0.004,1471.907235,-128.113716,169.393196
-147.322,-78.319,67.562,-65.424,21.246,-18.056,2079.436818,113.546591,16.35552
132.285,75.17,65.772,-124.364,-62.657,42.41,1847.933033,153.525402,-270.852666
-77.092,6.656,-26.975,-81.158,-92.099,-78.917,1623.198394,222.633168,401.208403
48.643,22.955,61.703,-35.047,-42.507,-62.193,1784.11908,-237.062307,-312.059107
-53.013,7.076,11.058,30.708,-56.078,-172.665,1610.483326,382.818022,222.181134
16.386,-68.653,-59.482,43.322,-46.019,105.187,2391.926885,492.445815,122.557054
94.395,-67.663,62.892,-104.563,60.766,174.563,1881.82594,-150.988951,131.995518
-125.799,2.297,58.71,-66.083,86.627,-128.995,2121.819359,220.343327,-129.727985
97.234,65.145,47.701,78.779,41.711,-115.864,1993.430326,27.91925,-406.639725
0.004,0.003,-0.005,-0.009,0.009,0.006,1471.945767,-128.216896,169.4408
-33.373,-25.813,-33.884,-152.189,32.217,-29.994,2009.436685,100.387226,562.787578
-46.418,-57.875,-52.482,-77.084,72.366,-36.793,2317.289296,46.67852,261.485551
9.185,0.144,20.838,-19.739,41.033,83.312,1562.607047,-165.939086,-36.404558
-6.775,-43.99,-12.286,19.33,89.527,150.374,1838.409942,-21.234188,333.320556
3.741,60.388,-47.675,85.129,84.262,-67.751,1499.266728,-300.020715,-26.842297
-41.083,32.205,33.099,30.265,78.381,142.778,1607.978612,61.457554,-272.678333
-90.362,11.123,36.085,-143.317,39.96,78.175,1852.156906,489.637036,-117.106536
-107.265,36.783,-64.301,153.991,67.748,46.241,1881.914374,416.376946,453.02406
88.242,54.709,22.36,64.13,-12.087,152.751,1938.335369,-394.602235,-377.916592
0.006,-0.001,-0.007,-0.003,-0.007,0.008,1471.994794,-128.231944,169.508956
-122.211,-32.724,-35.25,79.865,-109.118,-111.658,2052.405108,-55.077509,340.910107
40.809,16.9,46.947,-93.886,-47.348,15.242,1813.990328,-254.189295,-256.645103
93.149,49.385,66.306,14.521,-2.022,128.051,1946.567508,-68.229802,-430.782197
-37.358,-34.552,-54.861,98.416,-84.024,89.015,2204.003952,146.938748,380.066424
-116.29,0.059,10.161,-60.4,0.667,-51.545,2020.231726,515.884404,113.373341
-18.459,-8.072,-27.328,-32.191,62.279,66.029,1584.685602,70.840103,297.508324
-158.76,-35.581,13.743,122.132,72.473,3.946,1864.58177,191.069492,374.770387
107.07,-14.566,34.248,156.029,-42.826,-118.687,2088.683915,-186.487938,-69.12149
-35.468,-11.861,-13.265,115.598,18.574,84.179,1617.198659,139.451382,468.254992
-0.0,0.005,0.003,0.003,0.003,-0.002,1471.920235,-128.210561,169.398013
110.806,42.8,44.146,33.748,-33.121,-84.75,2015.981846,-235.695309,-380.606848
14.159,-55.669,46.617,-4.946,-7.237,-163.66,1713.522246,-32.103246,247.41609
50.19,-76.841,1.003,142.761,41.898,-35.307,2126.098753,347.9081,339.154856
-93.155,-46.767,54.044,-73.898,-93.525,119.044,1728.91509,58.923285,107.494063
-106.063,24.491,29.881,100.801,-50.653,39.48,1977.173812,504.718081,-181.504341
-104.844,46.363,51.341,-54.514,-61.09,166.964,1724.246272,362.880311,-288.815075
39.185,-29.355,-9.553,83.71,62.791,-111.636,1939.401147,-158.610597,338.594558
151.376,-9.028,57.84,73.039,23.377,-85.686,2138.598576,80.956033,-210.931949
-44.451,40.22,-36.331,69.811,48.065,-70.021,1344.984894,168.405234,41.307277
-0.0,-0.008,-0.006,-0.009,0.002,0.008,1472.006248,-128.158045,169.533951
148.519,18.109,-22.058,108.118,-84.025,69.349,2259.330829,-194.425606,222.214008
-1.593,-19.537,-46.396,-85.85,70.433,-13.473,1866.117304,227.103253,415.997309
29.958,65.518,69.215,-145.21,65.437,128.732,1772.596494,63.558093,-421.387868
25.681,67.014,-14.01,121.61,56.883,-125.182,1599.411574,-451.33297,-278.24965
-141.722,-19.282,-51.803,-11.875,74.796,146.19,1988.190115,146.478177,485.684475
109.0,-73.15,-31.697,-122.42,-89.972,-170.056,1816.678208,410.795176,185.79404
52.165,-17.648,18.349,150.27,31.153,-92.487,1896.824259,-311.750008,258.955027
28.959,-24.062,14.749,19.282,4.878,-158.11,1642.46146,-164.742899,291.707788
-24.282,25.982,29.897,77.851,48.645,90.795,1436.156647,-31.517447,-166.082744
