j1,j2,j3,j4,x,y,z
-5.014,-71.874,78.151,19.96,792.750898,214.656330,-181.734128
74.342,83.989,85.862,65.756,1577.631064,-336.970996,-206.990367
-43.111,54.905,98.766,-87.472,750.252845,-20.779061,-196.373708
39.547,-18.212,148.472,30.268,853.713781,-438.233655,-242.491639
-89.794,-1.156,156.168,-46.096,1024.433354,611.007127,-274.354050
-31.463,66.685,34.392,12.152,762.669088,-155.296375,-130.062808
-47.049,84.157,144.572,-9.365,807.624280,-88.251697,-243.235946
-75.52,-32.39,91.429,77.91,1107.371108,581.539165,-212.199556
-70.37,9.228,127.181,8.539,823.969981,490.948415,-236.236929
56.604,7.251,173.491,18.573,1140.176791,-594.517506,-274.701182
15.771,-9.902,107.332,-20.718,726.373031,-306.954227,-199.087608
13.617,-37.741,34.09,-56.389,698.036254,-158.817370,-127.495973
20.299,28.199,85.776,-73.832,946.852747,-458.910559,-182.520052
46.369,67.819,166.209,61.643,1310.551185,-501.856621,-275.101274
71.671,76.155,97.308,-19.567,1574.492507,-347.473754,-218.300746
36.951,-40.386,146.093,62.907,790.219062,-292.124140,-240.828034
71.107,16.164,170.958,14.345,1344.761605,-596.279591,-279.452519
-8.899,28.844,179.326,75.049,694.663544,-186.651011,-272.327669
52.799,-75.173,110.301,-2.44,848.909083,-267.806907,-207.699738
23.427,62.114,43.746,41.668,1080.232057,-490.598662,-144.886166
-68.916,-50.317,143.025,-30.143,1073.035649,582.081193,-262.880187
56.864,-71.891,26.345,35.581,880.676439,-287.781852,-124.457287
-81.858,13.296,163.803,6.156,898.353475,553.958376,-276.769485
32.506,-85.195,114.3,19.141,805.539509,-48.240202,-214.111435
13.672,-19.582,66.625,86.493,711.885176,-178.590947,-160.422809
-83.449,-86.105,172.986,-56.705,1348.444428,497.755666,-301.215942
-67.699,-52.096,144.134,78.654,1122.533294,540.803092,-265.029021
-85.899,-13.389,18.27,-43.214,1045.256652,621.523790,-137.511458
