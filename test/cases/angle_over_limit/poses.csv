j1,j2,x,y,z
73.46,0.844,1305.867773,-467.151853,-338.017559
-39.269,46.045,801.879124,20.553189,-328.920237
21.306,-44.909,829.135708,-176.071170,-326.561311
73.754,86.901,1471.447863,-248.896203,-347.785717
55.839,72.39,1359.219936,-350.250151,-342.017882
-34.173,41.37,795.020793,-6.217630,-328.250792
71.791,33.117,1392.432215,-422.822329,-341.777165
-5.014,-71.874,839.319950,106.685223,-332.007098
-11.849,19.96,790.794758,-124.730532,-325.995083
74.342,83.989,1475.240692,-256.749820,-347.762911
-4.138,65.756,955.408989,-252.889143,-329.612985
-43.111,54.905,819.056486,24.936024,-329.690394
8.766,-87.472,871.219704,43.869279,-332.057323
39.547,-18.212,965.438458,-375.508973,-327.754767
58.472,30.268,1275.831840,-447.004692,-337.290404
-89.794,-1.156,1066.249777,491.120739,-346.377025
