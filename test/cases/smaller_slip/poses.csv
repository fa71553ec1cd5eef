j1,j2,j3,j4,x,y,z
-35.772,-84.418,155.795,-4.905,962.607120,433.086309,-264.194835
39.388,68.186,128.543,75.798,1248.281951,-497.742911,-230.363105
-18.907,54.164,80.032,78.406,745.615037,-200.119995,-168.239362
68.196,-72.458,24.474,-50.942,979.286021,-432.930369,-119.190663
83.786,-11.491,112.797,-35.815,1394.404801,-598.094454,-219.087662
1.304,-20.544,63.164,15.313,635.804444,-108.153882,-150.890245
15.165,72.756,122.757,77.21,1055.467008,-439.579588,-221.376951
64.152,88.378,120.829,-60.642,1519.812471,-287.721134,-235.622907
64.915,83.634,162.845,12.439,1537.141494,-352.528026,-278.982159
38.487,-51.998,149.689,13.236,770.777469,-302.031415,-240.877104
-38.708,-78.577,153.71,88.165,994.887208,411.942600,-264.301848
-74.067,54.107,73.883,-62.862,775.975038,247.167540,-169.475645
-37.1,48.383,157.098,-82.046,726.187887,-68.908073,-247.572342
20.616,-81.911,129.319,-30.428,746.278196,-16.183853,-223.491969
68.563,86.514,90.976,89.732,1522.082640,-348.289006,-207.183656
-34.259,-76.145,107.957,-84.352,876.819157,390.659734,-213.595061
-54.471,-16.571,109.884,-61.884,756.858461,410.673424,-212.039597
-82.362,66.2,56.489,82.559,821.087358,328.062697,-156.429893
71.399,-21.998,82.874,3.613,1173.245870,-601.084065,-182.739387
25.9,17.217,100.667,21.623,892.278162,-492.226015,-188.367131
79.312,1.265,77.614,39.656,1365.760667,-600.422565,-181.435929
-47.226,-35.804,176.004,3.803,797.155987,452.108886,-282.927765
8.717,-87.938,74.738,14.394,796.773833,132.569427,-174.014679
-86.39,20.844,113.792,-79.186,886.180160,499.116312,-223.677449
22.921,-6.075,122.271,-26.536,789.342937,-414.113976,-209.632919
37.251,42.846,3.993,-79.096,1183.670513,-514.311097,-102.715088
31.684,83.395,45.202,-7.864,1295.661436,-430.232050,-151.530035
16.681,-32.395,65.512,-33.719,689.582005,-234.168500,-155.555897
-23.552,17.212,54.073,-22.111,631.116173,-54.810483,-142.454179
49.009,-85.154,102.466,42.331,846.039538,-189.632337,-198.467366
-34.197,-49.943,144.685,-47.035,757.671445,359.937963,-245.661853
-56.269,-11.658,125.652,-71.668,755.051728,401.593004,-226.484692
