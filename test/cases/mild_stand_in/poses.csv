j1,j2,j3,x,y,z
59.288,58.59,46.157,1405.378521,-472.521943,-86.726363
44.623,26.3,20.6,1126.942111,-536.521679,-50.012610
41.135,22.382,27.608,1073.438428,-525.773472,-55.315200
29.678,21.203,38.557,960.406654,-475.274384,-63.219240
37.621,53.697,40.765,1187.333719,-498.944852,-73.186320
45.612,39.991,46.498,1200.870064,-529.387899,-78.776062
38.293,31.127,59.906,1086.648227,-519.956793,-88.294610
59.828,53.609,48.312,1393.356044,-488.392613,-88.151299
32.611,29.187,31.562,1024.655487,-498.224339,-58.119110
22.809,50.652,36.016,1039.464581,-463.236195,-63.935267
53.863,35.461,58.322,1261.397878,-540.600800,-92.483012
53.892,20.022,28.389,1190.209350,-554.864315,-59.690074
56.411,38.799,59.214,1301.627575,-533.700140,-94.985433
35.897,22.922,45.178,1025.110294,-506.872581,-71.561365
51.14,30.791,23.486,1213.692055,-544.811753,-55.850989
33.303,58.563,50.322,1169.321054,-484.229073,-82.455159
24.72,29.856,24.042,957.350780,-461.213649,-48.871970
22.396,51.881,27.107,1042.110915,-461.107239,-55.111461
42.372,37.897,27.627,1160.049032,-526.638879,-58.491323
49.276,25.239,45.749,1167.520733,-546.611740,-76.463948
