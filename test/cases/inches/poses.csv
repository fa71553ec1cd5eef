j1,j2,j3,j4,j5,j6,x,y,z
-4.138,65.756,-43.111,54.905,8.766,-87.472,63.534324,12.789814,-33.350125
39.547,-18.212,58.472,30.268,-89.794,-1.156,57.326157,23.216874,-13.769034
66.168,-46.096,-31.463,66.685,-55.608,12.152,45.028524,15.067260,12.815831
-47.049,84.157,54.572,-9.365,-75.52,-32.39,41.343844,10.291389,-32.033989
1.429,77.91,-70.37,9.228,37.181,8.539,64.437079,14.346272,-33.445487
56.604,7.251,83.491,18.573,15.771,-9.902,44.532710,14.825480,-27.305082
17.332,-20.718,13.617,-37.741,-55.91,-56.389,71.137767,25.369059,-7.985081
20.299,28.199,-4.224,-73.832,46.369,67.819,70.052232,27.421446,-26.105966
76.209,61.643,71.671,76.155,7.308,-19.567,41.314201,-1.169423,-32.253266
36.951,-40.386,56.093,62.907,71.107,16.164,58.408924,24.775278,-7.909537
80.958,14.345,-8.899,28.844,89.326,75.049,38.670456,31.787114,-20.804918
52.799,-75.173,20.301,-2.44,23.427,62.114,48.485683,20.123842,17.514093
-46.254,41.668,-68.916,-50.317,53.025,-30.143,79.486757,-6.763476,-13.357696
56.864,-71.891,-63.655,35.581,-81.858,13.296,45.331294,1.178633,14.394038
73.803,6.156,32.506,-85.195,24.3,19.141,39.592403,32.748858,-23.381699
13.672,-19.582,-23.375,86.493,-83.449,-86.105,65.900711,17.662300,4.638673
82.986,-56.705,-67.699,-52.096,54.134,78.654,44.902805,-1.527710,20.810468
-85.899,-13.389,-71.73,-43.214,-50.251,26.447,64.953367,-16.083698,9.377328
-26.947,-57.543,0.655,-82.912,-71.834,87.882,73.094432,4.258439,17.030861
-54.116,-25.46,41.688,60.899,75.327,-59.504,74.668029,-9.695705,-11.813504
31.075,83.979,-79.551,31.716,62.176,-28.384,55.009629,17.887306,-33.189150
-44.876,17.422,-10.383,-58.532,-5.107,-16.217,83.204123,-6.523996,-20.628998
12.44,1.548,-33.94,-25.713,60.779,-44.832,75.682832,24.803688,-3.178690
10.908,-87.761,43.483,-29.535,-81.775,-39.441,60.240141,13.129570,12.774749
