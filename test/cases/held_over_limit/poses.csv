j1,j2,x,y,z
60.438,-12.102,1089.011970,-915.964054,-321.969267
47.21,-89.621,849.534496,-784.321533,-315.931910
-9.83,39.877,334.728600,-180.347028,-308.547791
-48.823,80.149,432.073286,411.826324,-322.374801
72.257,-84.494,1232.582069,-884.282251,-327.535761
-85.42,7.454,841.408297,893.412268,-344.942015
79.047,-21.383,1389.314783,-918.825875,-332.403487
-51.012,-14.019,435.672386,528.925181,-324.350691
-84.773,-50.096,887.893104,898.098938,-346.613938
-11.18,-0.754,307.040365,-124.473940,-308.480715
-48.045,-48.444,439.212105,506.724332,-324.062378
-50.619,-7.271,428.224691,517.644839,-323.906800
-37.839,-86.132,405.038473,361.838907,-320.398661
60.764,10.162,1117.151454,-918.739983,-322.937694
25.613,-56.537,566.136222,-609.772148,-309.059301
88.658,64.79,1601.726514,-824.735886,-341.565490
