j1,j2,j3,j4,j5,j6,x,y,z
-53.843,27.973,-25.132,77.893,73.712,2.637,826.828477,131.202563,241.320222
26.023,35.624,54.991,85.748,-84.884,-24.952,984.566813,-25.052251,-206.161709
18.315,-35.222,16.048,-73.856,68.414,4.547,1068.715250,78.174628,267.378788
-68.972,29.293,-33.789,-54.68,-2.926,-65.141,932.613734,524.315310,302.992226
-52.221,65.797,35.68,-87.746,50.05,-86.929,1086.253200,305.374272,-345.884539
-30.076,72.799,21.648,-34.898,-22.067,-19.95,962.949776,75.796848,-447.357774
-67.17,89.978,-80.312,-13.88,44.336,-18.402,861.120908,513.782052,-197.112747
86.575,-45.844,86.266,70.606,30.639,70.112,1414.124510,-141.395845,-79.583679
-9.505,59.627,53.298,3.004,-5.233,37.021,1161.962256,-44.171580,-366.507351
-16.369,-74.532,44.373,-42.152,-2.22,51.125,1145.725133,-5.992363,273.178524
-59.017,-86.063,-67.771,16.095,-25.011,-43.864,1853.546306,-401.877028,89.791691
-8.724,76.967,-44.143,-16.097,68.273,20.192,789.837032,-54.960310,-236.889080
-41.771,-4.552,-3.863,-64.407,-22.054,-34.979,873.972007,207.834733,377.430966
54.853,-31.79,28.664,84.738,76.154,-22.312,1403.824595,-135.211546,240.692647
18.546,-32.38,-18.309,-2.16,52.819,78.59,1192.814580,-99.032860,461.204932
-37.658,-88.885,-9.116,-79.721,-84.58,49.243,1562.721187,-229.042628,272.813110
-69.815,39.331,-24.838,78.919,63.628,-78.791,833.750626,323.592295,63.076379
-55.326,80.53,20.418,-14.02,50.812,56.432,1140.412960,73.790243,-382.277987
-1.495,-5.598,-71.972,-24.845,-63.907,22.607,1411.553852,-10.894139,649.873381
19.184,-64.03,23.041,-72.482,-71.022,26.203,1362.639946,-80.746452,370.878995
-6.712,71.925,23.256,36.247,-67.139,59.879,808.722160,-37.015617,-346.670896
-74.962,21.262,74.052,73.391,70.793,-8.643,1062.601660,20.285664,-95.890340
34.884,52.44,-65.327,79.812,73.579,-10.64,1134.331822,-456.148430,236.203728
50.13,-9.526,-40.247,38.246,-78.539,54.036,1238.710090,59.257783,627.236401
