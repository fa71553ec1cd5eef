j1,j2,j3,j4,j5,j6,x,y,z
6.699,32.892,15.875,9.205,31.292,9.552,949.364736,-186.728459,-159.915961
11.137,22.665,9.112,32.579,6.37,20.021,864.792968,-293.166841,4.003342
5.753,21.734,30.26,6.324,30.454,30.199,994.467671,-168.400373,-149.000723
30.676,19.223,30.432,12.144,30.225,18.58,1107.797301,-262.717223,-135.926442
34.901,8.412,34.059,27.996,9.324,24.808,1098.756425,-332.918829,-61.355055
