j1,j2,j3,j4,x,y,z
32.841,21.96,49.717,17.089,969.898622,-526.254576,-144.524158
32.029,24.619,43.726,27.342,970.338425,-522.073125,-138.607167
19.829,7.787,26.328,31.214,787.234915,-390.144944,-117.042431
31.993,32.737,30.098,24.707,1014.966716,-532.306513,-126.281156
