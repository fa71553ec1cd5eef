j1,j2,j3,j4,x,y,z
-51.012,-14.019,5.227,-50.096,712.371556,410.364224,-106.847867
-11.18,-0.754,41.955,-48.444,604.877380,-98.108112,-131.070076
-50.619,-7.271,52.161,-86.132,700.599379,354.304102,-152.447609
60.764,10.162,115.613,-56.537,1239.213636,-626.655458,-217.739824
88.658,64.79,21.76,-30.115,1688.328781,-327.954796,-145.262534
39.867,38.015,168.559,-14.021,1126.046641,-596.785311,-267.517342
59.406,30.655,54.606,15.765,1290.250723,-626.467130,-158.608778
68.846,62.316,90.951,16.02,1521.060206,-495.626304,-205.641830
-83.785,-46.307,143.533,-15.423,1191.635850,656.910450,-266.231217
-58.859,8.784,126.547,31.407,714.953023,433.188462,-228.835419
-22.553,-10.987,91.517,50.12,608.350314,148.273763,-184.963344
3.769,-19.214,88.145,-84.677,650.562253,-180.359216,-177.300897
-82.172,36.609,176.974,16.773,805.988259,498.673610,-283.867450
-19.152,-59.337,90.403,86.774,783.798376,282.515220,-192.360159
