j1,j2,j3,j4,x,y,z
-5.014,-71.874,78.151,19.96,786.750898,214.628865,-181.781535
74.342,83.989,85.862,65.756,1571.629913,-336.979911,-206.982745
-43.111,54.905,98.766,-87.472,744.212095,-20.793007,-196.426832
39.547,-18.212,148.472,30.268,847.744224,-438.278602,-242.506518
-89.794,-1.156,156.168,-46.096,1018.466251,610.992051,-274.363509
-31.463,66.685,34.392,12.152,756.708141,-155.286319,-130.069766
-47.049,84.157,144.572,-9.365,801.597206,-88.236997,-243.229005
-75.52,-32.39,91.429,77.91,1101.343244,581.521191,-212.143359
-70.37,9.228,127.181,8.539,817.964536,490.970861,-236.248559
56.604,7.251,173.491,18.573,1134.180889,-594.522501,-274.720516
15.771,-9.902,107.332,-20.718,720.327434,-306.960765,-199.042251
13.617,-37.741,34.09,-56.389,692.049654,-158.806719,-127.490044
