j1,j2,j3,j4,x,y,z
-5.014,-71.874,78.151,19.96,786.750898,214.672171,-181.778863
74.342,83.989,85.862,65.756,1571.663528,-336.989360,-207.012681
-43.111,54.905,98.766,-87.472,744.261957,-20.782484,-196.410078
39.547,-18.212,148.472,30.268,847.710114,-438.259544,-242.504765
-89.794,-1.156,156.168,-46.096,1018.456253,610.970090,-274.376258
-31.463,66.685,34.392,12.152,756.694862,-155.217876,-130.080406
-47.049,84.157,144.572,-9.365,801.623042,-88.257057,-243.238113
-75.52,-32.39,91.429,77.91,1101.374931,581.503777,-212.169212
-70.37,9.228,127.181,8.539,817.990190,490.993706,-236.233247
56.604,7.251,173.491,18.573,1134.219294,-594.520720,-274.696067
15.771,-9.902,107.332,-20.718,720.351397,-306.980244,-199.095138
13.617,-37.741,34.09,-56.389,692.021493,-158.825347,-127.533475
20.299,28.199,85.776,-73.832,940.911701,-458.922062,-182.523703
46.369,67.819,166.209,61.643,1304.560529,-501.909107,-275.081609
71.671,76.155,97.308,-19.567,1574.488968,-347.428310,-218.382896
36.951,-40.386,146.093,62.907,790.258498,-292.100380,-240.811318
