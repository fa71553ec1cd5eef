j1,j2,j3,j4,j5,j6,x,y,z
-48.045,-48.444,-50.619,-7.271,-37.839,-86.132,1649.334808,40.949932,414.845170
60.764,10.162,25.613,-56.537,88.658,64.79,1319.963886,877.238871,-634.736456
-68.24,-30.115,39.867,38.015,78.559,-14.021,1841.944576,-437.041835,-242.749396
59.406,30.655,-35.394,15.765,68.846,62.316,1259.005595,850.000004,-561.626359
0.951,16.02,-83.785,-46.307,53.533,-15.423,1788.845871,403.797381,64.320947
-58.859,8.784,36.547,31.407,-22.553,-10.987,1825.062633,-206.162378,-604.216366
1.517,50.12,3.769,-19.214,-1.855,-84.677,1576.059972,359.506890,-991.537421
-82.172,36.609,86.974,16.773,-19.152,-59.337,1444.437224,32.700916,-751.020875
0.403,86.774,48.694,7.131,64.852,-48.208,834.205520,24.113808,-909.451524
2.479,81.444,14.003,-7.356,-41.53,8.639,1099.198173,147.709079,-1010.141500
82.281,-88.972,51.058,57.687,69.512,43.291,1065.797868,359.373848,298.507547
55.645,3.362,11.044,-13.304,-79.898,66.602,1308.254146,754.637040,-485.092903
12.6,-54.029,0.85,-2.713,-25.778,-27.706,1635.351190,485.870128,299.080373
6.926,22.228,20.241,-7.534,-84.965,-48.671,1687.374426,379.032591,-732.009438
-58.102,15.203,64.982,53.719,53.478,56.959,1623.620153,-78.463435,-745.383793
-44.047,61.514,31.16,-75.018,-86.996,-87.379,1342.431482,87.921988,-1090.160740
