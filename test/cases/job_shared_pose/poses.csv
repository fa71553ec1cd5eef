j1,j2,j3,j4,x,y,z
-5.014,-71.874,78.151,19.96,786.750898,214.687410,-181.789549
74.342,83.989,85.862,65.756,1571.619212,-336.986214,-206.989153
-43.111,54.905,98.766,-87.472,744.237543,-20.812390,-196.445069
39.547,-18.212,148.472,30.268,847.728986,-438.267916,-242.462202
-89.794,-1.156,156.168,-46.096,1018.463105,610.968523,-274.339095
-31.463,66.685,34.392,12.152,756.738046,-155.251327,-130.088638
-47.049,84.157,144.572,-9.365,801.605578,-88.279560,-243.235857
-75.52,-32.39,91.429,77.91,1101.344811,581.484028,-212.186544
-70.37,9.228,127.181,8.539,817.997987,490.979093,-236.231096
56.604,7.251,173.491,18.573,1134.203391,-594.524758,-274.690396
15.771,-9.902,107.332,-20.718,720.347183,-306.943432,-199.050048
13.617,-37.741,34.09,-56.389,692.064267,-158.808870,-127.474141
20.299,28.199,85.776,-73.832,940.857573,-458.928101,-182.528868
46.369,67.819,166.209,61.643,1304.530059,-501.926491,-275.109100
