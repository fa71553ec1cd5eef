j1,j2,j3,j4,j5,j6,x,y,z
10.64,34.983,23.993,7.504,26.767,34.605,987.069344,-209.795149,-205.917453
17.055,25.355,14.485,11.406,26.52,5.071,966.180162,-260.251089,-102.833404
29.682,20.85,7.934,8.567,24.478,31.21,1014.229894,-366.375078,-18.175360
13.399,34.355,8.005,30.618,16.901,7.44,904.924072,-298.796219,-113.397703
13.241,18.589,28.77,30.841,9.003,20.626,953.183958,-260.240055,-98.759127
24.523,15.412,31.156,13.352,5.557,6.22,1015.137801,-277.943618,-110.258044
