j1,j2,j3,j4,x,y,z
-51.012,-14.019,5.227,-50.096,746.670039,389.799442,-107.686819
-11.18,-0.754,41.955,-48.444,644.369210,-91.928809,-132.557231
-50.619,-7.271,52.161,-86.132,735.037903,333.975082,-153.295568
60.764,10.162,115.613,-56.537,1245.558800,-587.172432,-218.650615
88.658,64.79,21.76,-30.115,1675.471731,-290.078005,-145.474629
39.867,38.015,168.559,-14.021,1146.052548,-562.172219,-268.820244
59.406,30.655,54.606,15.765,1297.529492,-587.146208,-159.549347
68.846,62.316,90.951,16.02,1521.793416,-455.639571,-206.365409
-83.785,-46.307,143.533,-15.423,1209.359194,621.051239,-266.224299
-58.859,8.784,126.547,31.407,746.126802,408.133101,-229.486854
-22.553,-10.987,91.517,50.12,648.289407,146.539819,-186.327994
3.769,-19.214,88.145,-84.677,687.118029,-164.196136,-178.859775
-82.172,36.609,176.974,16.773,824.713195,463.327105,-283.904464
-19.152,-59.337,90.403,86.774,823.768502,283.154690,-193.767322
-51.012,-14.019,5.227,-50.096,746.670039,389.799442,-107.686819
308.988,-14.019,5.227,-50.096,746.670039,389.799442,-107.686819
-771.012,-14.019,5.227,-50.096,746.670039,389.799442,-107.686819
