j1,j2,j3,j4,x,y,z
-51.012,-14.019,5.227,-50.096,747.470039,389.815533,-107.636763
-11.18,-0.754,41.955,-48.444,644.376620,-91.891228,-132.518991
-50.619,-7.271,52.161,-86.132,735.019592,334.004670,-153.231582
60.764,10.162,115.613,-56.537,1245.568982,-587.220486,-218.647830
88.658,64.79,21.76,-30.115,1675.500813,-290.106472,-145.422319
39.867,38.015,168.559,-14.021,1146.015522,-562.125221,-268.813317
59.406,30.655,54.606,15.765,1297.558109,-587.086677,-159.549599
68.846,62.316,90.951,16.02,1521.741779,-455.616427,-206.370853
-83.785,-46.307,143.533,-15.423,1209.408858,621.073464,-266.244349
-58.859,8.784,126.547,31.407,746.138225,408.121273,-229.455690
-22.553,-10.987,91.517,50.12,648.292260,146.578284,-186.360018
3.769,-19.214,88.145,-84.677,687.092714,-164.203905,-178.835085
-82.172,36.609,176.974,16.773,824.649559,463.297319,-283.899890
-19.152,-59.337,90.403,86.774,823.744466,283.202724,-193.757826
48.694,7.131,154.852,-48.208,1094.792599,-573.885906,-252.857831
2.479,81.444,104.003,-7.356,1038.910307,-398.762624,-203.766914
-41.53,8.639,172.281,-88.972,675.253986,169.038517,-268.592211
51.058,57.687,159.512,43.291,1318.963407,-533.218876,-266.428838
55.645,3.362,101.044,-13.304,1127.412174,-595.248940,-199.741240
-79.898,66.602,102.6,-54.029,801.677181,243.259950,-205.161050
0.85,-2.713,64.222,-27.706,665.992270,-200.111160,-153.648852
6.926,22.228,110.241,-7.534,765.919916,-359.344267,-200.634610
-84.965,-48.671,31.898,15.203,1257.809263,610.236894,-155.992662
64.982,53.719,143.478,56.959,1428.289081,-516.004197,-254.430409
-44.047,61.514,121.16,-75.018,758.684925,-42.906181,-217.182175
-86.996,-87.379,136.006,-45.079,1389.798275,487.859205,-262.841750
-70.292,22.464,61.996,-77.487,781.422752,377.349469,-165.736728
-61.267,4.928,30.266,-40.875,752.961236,405.196238,-133.298595
38.086,-8.154,57.96,-4.721,887.597882,-488.652981,-150.033338
-85.746,-20.42,75.765,-56.153,1069.719185,622.145257,-193.556385
-70.423,71.967,91.821,-52.364,784.232006,140.326551,-191.978917
19.017,57.067,3.747,-86.784,1080.231631,-442.978194,-103.857592
