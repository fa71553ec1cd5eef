j1,j2,j3,j4,j5,x,y,z
330.441,156.85,58.215,53.806,28.442,1050.314518,-256.592836,-32.191318
377.432,150.518,82.697,34.84,46.87,1051.985965,-261.287015,-32.185983
304.997,210.194,48.36,-4.694,10.259,1053.724717,-265.998383,-32.149711
367.02,155.771,78.529,41.091,44.323,1055.413835,-270.718563,-32.150521
407.673,230.635,95.683,-5.488,54.042,1057.151549,-275.397018,-32.110818
362.144,264.858,68.564,-32.129,37.497,1058.835407,-280.072917,-32.106737
355.958,242.094,60.336,-11.999,30.55,1060.498688,-284.803355,-32.080465
426.395,192.288,130.944,18.648,70.359,1062.284696,-289.504873,-32.056141
294.809,235.527,48.28,-45.418,5.731,1063.980493,-294.172538,-32.030868
432.553,190.249,155.238,22.416,80.246,1065.703279,-298.894267,-31.998078
324.802,264.442,51.395,-29.343,19.252,1067.369249,-303.628270,-31.992939
314.584,272.046,50.201,-47.516,16.779,1069.083478,-308.301632,-31.910345
374.094,220.702,74.756,27.63,41.86,1070.774143,-312.973051,-31.903540
433.692,216.139,152.089,20.059,78.995,1072.530033,-317.670628,-31.923659
313.742,272.395,49.101,-10.087,13.659,1074.211970,-322.354202,-31.857243
417.979,348.447,143.72,-31.495,75.635,1075.921382,-327.070708,-31.867249
390.843,351.904,104.408,-37.848,58.395,1077.655649,-331.792073,-31.825840
295.712,284.168,48.25,-8.809,6.757,1079.343208,-336.470868,-31.835899
391.155,404.251,166.068,-50.856,84.46,1081.080341,-341.181865,-31.788589
404.453,301.321,92.16,-3.336,52.158,1082.767523,-345.857456,-31.769538
411.661,268.09,104.642,15.897,58.501,1084.527636,-350.588213,-31.738464
399.075,230.514,114.718,36.757,63.23,1086.176363,-355.268716,-31.768017
366.031,278.228,68.218,25.314,37.191,1087.920467,-360.017411,-31.695720
399.492,265.689,98.559,26.204,55.484,1089.573889,-364.676022,-31.679380
382.777,433.699,147.595,-53.343,77.188,1091.298204,-369.360917,-31.668061
368.639,226.819,108.508,54.757,60.346,1093.009583,-374.058732,-31.614824
384.984,251.457,103.676,42.49,58.024,1094.738934,-378.764930,-31.619398
408.427,332.016,96.098,1.651,54.216,1096.440072,-383.438626,-31.581421
362.138,329.174,63.026,9.663,32.947,1098.147761,-388.155450,-31.597180
296.766,342.5,48.291,-46.948,6.797,1099.857783,-392.855920,-31.555738
414.118,261.546,157.909,37.661,81.269,1101.566537,-397.541760,-31.518440
313.412,345.912,49.384,30.955,14.403,1103.289831,-402.306576,-31.506519
329.116,363.891,51.644,-7.647,19.567,1104.972202,-406.970121,-31.486808
386.576,444.339,106.448,-41.929,59.35,1106.706486,-411.696653,-31.435058
313.064,361.318,49.335,30.344,14.215,1108.414383,-416.359589,-31.465761
330.758,382.823,52.181,-14.01,20.482,1110.085610,-421.025550,-31.437339
306.123,385.275,48.654,-36.895,11.41,1111.815875,-425.761580,-31.404601
373.413,370.201,69.333,11.225,37.988,1113.577031,-430.418278,-31.399751
331.687,334.674,63.011,59.288,32.909,1115.221487,-435.122680,-31.350609
301.96,397.407,48.405,-39.963,9.509,1116.929244,-439.862291,-31.313731
