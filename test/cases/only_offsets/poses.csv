j1,j2,j3,j4,j5,j6,x,y,z
8.766,-87.472,39.547,-18.212,58.472,30.268,1242.375606,18.555648,159.058142
-89.794,-1.156,66.168,-46.096,-31.463,66.685,1076.580868,229.539537,-142.911602
-55.608,12.152,-47.049,84.157,54.572,-9.365,943.001579,84.792179,470.497955
-75.52,-32.39,1.429,77.91,-70.37,9.228,1300.346153,222.406783,487.648978
37.181,8.539,56.604,7.251,83.491,18.573,1272.515461,-68.987669,-71.170069
15.771,-9.902,17.332,-20.718,13.617,-37.741,928.366461,-150.948881,152.650106
-55.91,-56.389,20.299,28.199,-4.224,-73.832,1185.926903,144.503126,382.604005
46.369,67.819,76.209,61.643,71.671,76.155,1405.164574,-22.504823,-218.301111
7.308,-19.567,36.951,-40.386,56.093,62.907,1021.463573,-53.130016,24.508221
71.107,16.164,80.958,14.345,-8.899,28.844,1312.005480,-54.087508,-262.936120
89.326,75.049,52.799,-75.173,20.301,-2.44,1164.326117,-15.540851,-331.234766
23.427,62.114,-46.254,41.668,-68.916,-50.317,710.779778,-352.658080,118.840348
53.025,-30.143,56.864,-71.891,-63.655,35.581,1323.960852,-239.784308,49.793669
-81.858,13.296,73.803,6.156,32.506,-85.195,1277.161958,86.007548,-213.887747
24.3,19.141,13.672,-19.582,-23.375,86.493,954.008098,-390.438206,85.919894
-83.449,-86.105,82.986,-56.705,-67.699,-52.096,1134.656105,118.960826,149.765642
54.134,78.654,-85.899,-13.389,-71.73,-43.214,1108.365494,-583.671711,259.114871
-50.251,26.447,-26.947,-57.543,0.655,-82.912,805.235980,378.983321,295.726908
-71.834,87.882,-54.116,-25.46,41.688,60.899,883.047791,478.059245,-318.088513
75.327,-59.504,31.075,83.979,-79.551,31.716,1143.544392,2.653279,381.712661
62.176,-28.384,-44.876,17.422,-10.383,-58.532,1263.479414,76.471407,636.396380
-5.107,-16.217,12.44,1.548,-33.94,-25.713,905.347282,-56.063135,349.830930
60.779,-44.832,10.908,-87.761,43.483,-29.535,1116.191299,-14.478153,407.688733
-81.775,-39.441,-46.777,81.563,-26.599,-38.182,1393.481426,-117.579044,622.863608
