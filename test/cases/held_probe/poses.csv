j1,j2,j3,j4,j5,j6,x,y,z
21.861,-60.566,35.43,-80.756,-59.181,56.826,1340.377378,-211.551755,364.367150
-17.907,-14.609,17.275,-4.182,-20.775,-84.511,783.004805,21.822441,369.012882
40.739,84.143,85.735,29.447,-25.858,-24.637,1320.887461,268.231587,-299.092489
34.221,31.279,-69.51,-47.705,-24.602,2.043,1070.804809,-393.945640,647.486462
55.819,0.002,-84.934,58.062,-12.572,3.42,1261.886794,109.383122,791.624760
-50.01,-13.096,-20.116,48.945,-71.53,8.995,1267.571583,280.170418,621.740332
-57.951,35.261,-83.368,-40.221,-28.048,24.647,926.224773,225.155742,691.500921
-80.629,-7.333,-52.417,-39.259,-4.273,82.575,1186.684296,197.040701,752.777261
-3.416,82.061,-59.839,76.365,-24.445,-55.938,449.247130,-92.889804,-107.257035
44.735,74.168,-88.799,-41.714,48.721,-28.478,823.035030,-578.681225,88.879989
-46.514,-88.447,-82.796,21.434,87.087,89.729,1721.679179,-307.374319,167.933012
0.648,-85.696,-31.958,51.732,59.752,25.094,1726.930869,7.669910,370.796777
-48.687,4.903,-4.07,22.861,-42.718,80.402,850.285551,356.247589,461.271220
70.977,-60.813,-37.562,67.171,-39.905,79.903,1121.102380,496.427997,560.220137
2.731,35.275,36.845,-51.467,-38.696,-44.111,856.542082,-275.389780,-249.858278
32.993,34.939,-66.288,69.559,-14.342,-46.578,878.026151,-389.487633,562.343602
-11.65,86.306,10.788,22.453,75.588,83.158,1211.039060,-84.568281,-380.833735
46.878,-14.822,15.918,72.173,52.062,14.429,1304.772479,-408.803190,211.870728
-27.454,-23.675,42.45,11.399,-86.92,37.824,986.593395,133.501415,419.186488
72.685,53.592,71.546,73.892,6.288,52.041,1279.713275,85.216521,-403.051322
-21.695,-72.307,-26.43,-33.82,78.124,34.04,1446.357048,181.244154,394.361476
7.49,21.98,-67.55,6.166,36.111,-19.052,820.221417,-215.198019,525.922428
-45.763,-16.761,-31.753,33.351,-64.474,-73.703,1355.766616,168.394968,695.739587
-33.754,35.239,46.733,28.691,78.247,-24.191,1184.481721,-80.661729,-203.899428
-84.647,-2.192,-10.136,-57.714,30.131,-28.572,1165.022524,555.716919,325.078219
-47.098,-31.059,79.883,-88.61,-25.144,-39.655,957.356810,60.202400,-174.940586
-53.76,-12.158,-50.332,75.395,0.186,35.657,1170.194322,122.121736,756.672449
-60.778,-6.367,19.175,61.718,-45.022,-7.266,1014.211779,487.692744,262.723086
63.868,59.701,-49.049,6.838,47.034,-18.848,1208.101883,-654.026033,-119.548000
31.21,29.389,85.038,9.699,32.541,-26.959,1370.615713,135.696135,-276.813876
41.806,-31.992,-0.018,-25.049,-34.705,-65.536,1252.275799,-150.018826,639.760220
-49.379,7.974,-44.667,-81.736,54.649,-38.586,1061.723480,422.545750,522.581812
78.504,17.782,-19.966,67.158,71.5,-32.226,1574.720686,-392.950939,183.873697
-67.349,25.37,61.684,19.531,51.18,-15.764,1196.445655,-9.925484,-284.200349
21.205,-42.624,-16.758,-21.656,-20.763,-18.081,1339.893380,45.399493,703.966100
55.293,-59.431,-53.084,-44.159,84.787,4.095,1161.722123,325.845119,429.185355
-80.474,60.371,67.236,57.807,-25.417,42.237,1329.776897,80.543025,-442.245137
-35.011,-65.29,65.75,59.947,-51.983,68.366,1103.498277,275.026219,239.335168
-85.574,-34.485,-87.668,-59.212,-60.613,38.849,1318.288154,-541.397452,446.675301
-36.614,-55.79,-56.869,-33.847,65.191,19.235,1570.437252,98.588075,521.010979
