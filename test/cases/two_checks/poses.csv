j1,j2,j3,j4,j5,j6,x,y,z
8.766,-87.472,39.547,-18.212,58.472,30.268,1234.822091,18.116831,156.166456
-89.794,-1.156,66.168,-46.096,-31.463,66.685,1072.888691,232.326274,-148.486090
-55.608,12.152,-47.049,84.157,54.572,-9.365,937.289330,80.718480,472.067937
-75.52,-32.39,1.429,77.91,-70.37,9.228,1305.579600,226.615142,490.311338
37.181,8.539,56.604,7.251,83.491,18.573,1276.860580,-61.994951,-74.359715
15.771,-9.902,17.332,-20.718,13.617,-37.741,922.680352,-153.011433,150.533285
-55.91,-56.389,20.299,28.199,-4.224,-73.832,1182.357202,147.893835,386.813779
46.369,67.819,76.209,61.643,71.671,76.155,1413.257043,-21.797401,-214.876302
7.308,-19.567,36.951,-40.386,56.093,62.907,1018.204118,-48.716353,18.517116
71.107,16.164,80.958,14.345,-8.899,28.844,1311.414429,-52.445562,-270.327131
89.326,75.049,52.799,-75.173,20.301,-2.44,1159.288832,-13.076970,-335.585368
23.427,62.114,-46.254,41.668,-68.916,-50.317,704.947741,-351.942680,125.338047
53.025,-30.143,56.864,-71.891,-63.655,35.581,1328.614851,-245.185166,49.138268
-81.858,13.296,73.803,6.156,32.506,-85.195,1279.321184,81.879095,-220.226165
24.3,19.141,13.672,-19.582,-23.375,86.493,950.130653,-395.718846,84.340779
-83.449,-86.105,82.986,-56.705,-67.699,-52.096,1128.167521,118.839997,153.228374
54.134,78.654,-85.899,-13.389,-71.73,-43.214,1110.060047,-585.353171,268.426735
-50.251,26.447,-26.947,-57.543,0.655,-82.912,799.964120,382.560064,297.506356
