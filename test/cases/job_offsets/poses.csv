j1,j2,j3,j4,j5,j6,x,y,z
8.766,-87.472,39.547,-18.212,58.472,30.268,1234.641138,16.769570,158.089193
-89.794,-1.156,66.168,-46.096,-31.463,66.685,1071.683948,233.628232,-147.767591
-55.608,12.152,-47.049,84.157,54.572,-9.365,935.906635,82.046022,472.886089
-75.52,-32.39,1.429,77.91,-70.37,9.228,1305.643302,227.861154,490.039012
37.181,8.539,56.604,7.251,83.491,18.573,1276.856218,-63.880826,-75.564639
15.771,-9.902,17.332,-20.718,13.617,-37.741,921.805535,-154.852079,150.244859
-55.91,-56.389,20.299,28.199,-4.224,-73.832,1181.294108,148.439281,387.870405
46.369,67.819,76.209,61.643,71.671,76.155,1412.997963,-21.276567,-217.130413
7.308,-19.567,36.951,-40.386,56.093,62.907,1016.831385,-50.739217,18.480398
71.107,16.164,80.958,14.345,-8.899,28.844,1311.410445,-54.470680,-270.910969
89.326,75.049,52.799,-75.173,20.301,-2.44,1159.962126,-11.638686,-336.649633
23.427,62.114,-46.254,41.668,-68.916,-50.317,704.474597,-351.901170,123.607435
53.025,-30.143,56.864,-71.891,-63.655,35.581,1329.336954,-245.773901,50.078413
-81.858,13.296,73.803,6.156,32.506,-85.195,1278.351765,82.213297,-220.848580
24.3,19.141,13.672,-19.582,-23.375,86.493,949.203209,-396.651064,84.690384
-83.449,-86.105,82.986,-56.705,-67.699,-52.096,1128.042013,118.685911,154.240944
54.134,78.654,-85.899,-13.389,-71.73,-43.214,1109.920728,-585.466762,266.797391
-50.251,26.447,-26.947,-57.543,0.655,-82.912,798.289423,383.001745,295.942587
-71.834,87.882,-54.116,-25.46,41.688,60.899,883.156050,481.156197,-325.514778
75.327,-59.504,31.075,83.979,-79.551,31.716,1135.812392,1.039402,383.387704
