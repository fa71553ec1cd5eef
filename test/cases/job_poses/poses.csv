j1,j2,j3,j4,j5,j6,x,y,z
-57.091,-8.364,-14.624,-38.245,-42.504,-11.97,978.380963,213.503971,502.231241
34.105,-60.493,-22.891,-46.944,41.145,-45.351,1279.206426,258.954030,452.781701
43.142,-84.821,64.034,-13.009,78.15,53.281,1258.291418,-36.110532,-13.673718
61.662,-84.571,44.721,4.566,69.52,12.003,1314.810010,-1.694047,89.818729
-27.489,72.77,89.054,-50.236,-63.756,-10.499,1353.124911,-82.472835,-237.731891
28.363,-60.945,15.427,7.728,53.828,-63.836,1204.175096,-9.232894,266.525350
-64.709,3.323,45.411,15.647,43.753,-42.533,1105.761319,155.500909,-123.498884
-84.097,34.073,26.494,-85.084,-74.542,35.72,966.520765,290.106565,-142.225820
29.992,-52.501,-42.94,-14.706,-86.276,-35.988,1605.947220,389.267819,443.735811
-46.819,-82.444,4.438,79.424,-76.002,34.691,1639.556391,9.808780,366.376026
20.545,-38.659,25.826,49.174,-43.195,-16.331,1054.233017,-94.565799,381.338987
22.876,-10.772,-56.58,-17.42,37.931,15.437,1154.500843,-71.653272,552.927797
-31.684,-39.454,-59.568,30.014,50.171,-46.365,1411.543038,-43.891833,517.916721
21.858,-77.644,-58.272,16.713,-23.937,-13.48,1772.143712,472.976835,252.454315
-80.083,1.085,-4.778,-48.748,22.76,-49.578,1152.326975,466.655765,253.016106
-26.39,-70.795,65.908,10.472,72.321,-28.239,1219.699337,12.351255,-44.172036
49.677,30.242,-81.757,75.86,1.209,-30.956,1210.772724,-343.379083,575.929951
-23.07,-40.041,47.366,-11.374,-14.866,-10.188,966.943378,43.119231,146.622668
33.71,15.377,-47.718,14.22,84.171,-24.888,1107.314665,-254.253415,270.473367
63.997,60.675,-7.552,85.488,-44.938,-48.732,1124.904385,-505.985785,-247.429206
-16.839,-69.011,-76.293,-26.901,-2.471,16.972,1916.601007,57.033610,274.546688
67.882,11.876,5.336,-89.558,-89.143,1.099,1416.422032,-385.303585,145.958000
-42.602,89.5,58.747,-64.305,-82.289,58.994,1162.339552,-118.379121,-290.297254
84.603,43.06,-77.885,71.854,33.722,69.87,1505.712158,-398.775372,476.776974
