j1,j2,j3,j4,j5,j6,x,y,z
-147.162,5.034,-7.931,-118.975,-23.059,74.753,2165.046478,451.649177,124.925462
7.843,-65.54,42.055,-132.549,-102.477,-41.675,1905.540227,-103.382235,89.572407
98.214,56.938,-27.476,-24.054,-56.014,20.584,2290.331501,-507.030886,-68.015964
90.759,73.007,11.78,-126.5,33.566,-18.5,1929.140213,-413.83749,-431.423784
11.398,63.491,46.426,-66.776,-75.453,-46.673,1735.6047,-186.406312,-427.343697
-49.479,11.985,-63.9,100.784,33.246,-67.086,1609.707129,80.176253,501.704216
0.338,4.181,-49.174,132.614,-38.374,-62.077,1579.199892,-44.316055,478.09133
-6.497,66.062,59.866,150.321,69.438,153.16,1751.668188,-48.359511,-462.144481
24.193,78.8,39.753,64.933,54.263,-49.832,1928.870297,-102.878078,-370.721533
