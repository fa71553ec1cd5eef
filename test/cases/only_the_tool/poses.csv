j1,j2,j3,j4,j5,j6,x,y,z
61.996,46.432,-14.297,-43.395,2.029,-17.112,1135.605239,-549.439287,-87.250000
51.084,-35.404,-4.213,15.009,73.46,0.844,1300.393697,-101.279900,283.083770
-39.269,46.045,21.306,-44.909,73.754,86.901,1029.174296,176.040696,-231.989318
55.839,72.39,-34.173,41.37,71.791,33.117,1282.581361,-485.724664,-175.981768
-5.014,-71.874,-11.849,19.96,74.342,83.989,1467.870193,-22.127801,379.360660
-4.138,65.756,-43.111,54.905,8.766,-87.472,623.225992,-157.555281,-101.915526
39.547,-18.212,58.472,30.268,-89.794,-1.156,1047.275827,-221.612000,148.458325
66.168,-46.096,-31.463,66.685,-55.608,12.152,1221.839524,291.555889,588.464353
-47.049,84.157,54.572,-9.365,-75.52,-32.39,1151.764589,63.086380,-449.430030
1.429,77.91,-70.37,9.228,37.181,8.539,677.478929,-256.472150,-89.261230
56.604,7.251,83.491,18.573,15.771,-9.902,1302.253429,16.403741,-228.364602
17.332,-20.718,13.617,-37.741,-55.91,-56.389,1049.274450,-178.007597,436.325077
20.299,28.199,-4.224,-73.832,46.369,67.819,826.153466,-214.141946,11.770677
76.209,61.643,71.671,76.155,7.308,-19.567,1333.960194,73.742404,-296.815801
36.951,-40.386,56.093,62.907,71.107,16.164,1340.894626,-163.540516,96.689771
80.958,14.345,-8.899,28.844,89.326,75.049,1473.078268,-304.892105,135.421637
