j1,j2,j3,j4,j5,x,y,z
164.342,173.989,85.862,65.756,-43.111,1260.215254,-97.485569,-121.548851
144.905,98.766,2.528,39.547,-18.212,1288.961269,-32.644982,-117.858342
148.472,120.268,0.206,-1.156,66.168,1233.908335,-139.533036,-180.099821
43.904,58.537,156.685,-55.608,12.152,1121.350802,-165.482969,-277.743985
42.951,174.157,144.572,-9.365,-75.52,1260.976010,-192.738352,-266.508474
57.61,91.429,167.91,-70.37,9.228,1126.588110,-201.901513,-283.542739
127.181,98.539,146.604,7.251,83.491,1087.130223,-170.969440,-216.028039
108.573,105.771,80.098,17.332,-20.718,1232.424124,-96.616296,-147.027149
103.617,52.259,34.09,-56.389,20.299,1225.000932,-115.807334,-226.838354
118.199,85.776,16.168,46.369,67.819,1199.896169,-95.679846,-192.757948
166.209,151.643,161.671,76.155,7.308,1109.883576,-112.891833,-123.159802
70.433,126.951,49.614,56.093,62.907,1178.581977,-135.576261,-233.458477
161.107,106.164,170.958,14.345,-8.899,1134.588850,-137.206573,-90.287937
118.844,179.326,165.049,52.799,-75.173,1229.709170,-157.354507,-174.534081
110.301,87.56,113.427,62.114,-46.254,1208.400250,-30.841550,-172.883260
131.668,21.084,39.683,53.025,-30.143,1236.886199,47.978429,-141.489903
146.864,18.109,26.345,35.581,-81.858,1315.842171,24.635557,-158.597062
103.296,163.803,96.156,32.506,-85.195,1301.974094,-140.696452,-203.039331
114.3,109.141,103.672,-19.582,-23.375,1232.080878,-154.642544,-161.568481
176.493,6.551,3.895,82.986,-56.705,1292.967328,96.056901,-133.565388
22.301,37.904,144.134,78.654,-85.899,1200.495538,-11.843028,-285.647672
76.611,18.27,46.786,-50.251,26.447,1191.910363,-85.643136,-248.842246
63.053,32.457,90.655,-82.912,-71.834,1262.289993,-51.571169,-307.079988
177.882,35.884,64.54,41.688,60.899,1140.125476,-59.728251,-125.492954
