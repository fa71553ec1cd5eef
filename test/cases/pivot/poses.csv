j1,j2,j3,j4,j5,j6,x,y,z
9.91,26.808,-0.282,-28.393,53.831,-10.642,887.991976,-102.751490,-29.209891
-8.872,18.518,9.848,16.16,39.389,-3.628,888.022095,-102.775279,-29.245152
0.535,44.717,-24.903,-6.163,82.705,-9.356,888.028319,-102.764572,-29.225276
-12.277,45.009,-19.407,15.165,88.279,19.82,888.004421,-102.815809,-29.186738
6.384,38.898,-16.659,-29.531,78.746,20.439,888.000309,-102.809676,-29.242887
3.049,15.985,11.404,-15.475,33.615,-6.681,887.998326,-102.788800,-29.211513
-10.005,36.054,-11.326,7.289,75.556,25.834,888.009404,-102.788228,-29.239675
-9.944,16.31,13.42,25.017,34.644,-14.528,888.010931,-102.751461,-29.212412
6.719,29.149,-4.732,-20.455,57.694,-9.773,888.019366,-102.795240,-29.198819
-0.994,17.816,8.7,1.541,36.643,-19.35,887.999827,-102.812512,-29.229203
2.12,25.521,-1.326,-20.817,56.113,21.789,888.014061,-102.770871,-29.235978
7.523,35.448,-12.046,-27.908,70.198,6.954,888.030001,-102.804741,-29.240670
-6.287,30.981,-7.147,3.291,63.183,9.376,888.009674,-102.788644,-29.197574
4.599,27.96,-3.947,-23.668,58.684,13.258,888.033405,-102.785064,-29.224259
3.633,36.236,-14.351,-16.93,70.564,1.429,887.995455,-102.739608,-29.230871
8.515,25.084,1.129,-28.639,51.52,-1.795,887.975035,-102.771471,-29.234330
2.467,36.161,-14.49,-22.253,76.196,27.622,888.033706,-102.798324,-29.243705
0.255,23.459,1.216,-8.239,48.209,-2.671,888.002233,-102.791966,-29.180979
-2.127,36.629,-15.095,-8.24,73.75,15.181,888.044029,-102.786863,-29.242076
-0.18,29.543,-6.511,-7.768,59.216,-0.04,888.065343,-102.784877,-29.239418
-1.544,22.566,2.451,6.358,45.652,-28.146,888.031535,-102.798954,-29.211717
-0.929,19.329,6.651,-9.811,41.761,7.829,888.005969,-102.820812,-29.229473
-3.406,48.555,-28.953,8.753,87.957,-23.196,888.005514,-102.808215,-29.225650
-7.835,20.791,6.364,16.571,42.866,-13.12,888.038308,-102.798232,-29.230332
0.134,20.092,5.608,-16.935,45.592,20.789,888.028910,-102.801886,-29.211637
-7.027,33.202,-9.549,8.64,65.272,-1.229,888.032123,-102.750904,-29.220878
-0.389,28.051,-4.62,3.946,55.393,-29.835,888.046915,-102.781692,-29.238622
-1.189,28.644,-5.352,-10.451,60.122,14.732,887.977983,-102.787595,-29.187205
1.72,23.603,1.093,-21.356,53.456,25.511,888.029039,-102.798932,-29.223429
-13.675,22.32,8.053,26.009,47.789,2.601,888.030246,-102.760223,-29.231942
7.513,46.367,-24.725,-29.105,87.452,6.771,888.008352,-102.783277,-29.233581
0.814,31.178,-8.535,-13.304,63.495,9.587,888.006105,-102.772528,-29.251437
2.502,24.253,0.357,-13.296,49.582,-3.549,888.008469,-102.784224,-29.220336
6.102,18.857,8.239,-28.721,41.183,8.436,888.023534,-102.783689,-29.189233
-10.847,13.407,18.04,19.844,30.921,7.822,888.059406,-102.775381,-29.202775
-2.675,21.08,4.493,-12.075,49.624,29.397,888.012935,-102.789468,-29.198097
-4.327,17.014,10.241,-0.798,37.244,7.476,888.021982,-102.801033,-29.240295
-1.371,30.052,-7.098,-8.972,61.956,11.66,888.067942,-102.802760,-29.194811
-16.353,38.29,-7.661,23.086,80.609,29.685,888.029212,-102.788264,-29.255213
-11.468,31.062,-4.414,20.136,61.742,-2.68,888.012401,-102.786807,-29.239461
-0.376,13.283,14.929,-19.62,31.863,23.858,887.993274,-102.800904,-29.197136
-6.683,21.256,5.276,0.599,48.249,21.413,888.008560,-102.776601,-29.202928
6.115,35.77,-13.032,-21.515,69.369,-1.943,888.029164,-102.808786,-29.215514
3.071,35.497,-13.57,-14.256,68.844,-2.478,888.033750,-102.754512,-29.204733
-2.3,28.851,-5.481,7.051,56.665,-26.314,888.025757,-102.786188,-29.221552
-3.934,42.0,-21.143,6.82,78.05,-15.876,888.029733,-102.788794,-29.239576
-6.454,25.676,-0.485,0.911,55.748,18.37,888.020029,-102.786860,-29.206192
1.935,49.197,-30.02,-1.821,89.116,-29.423,888.030493,-102.763639,-29.214833
1.505,38.114,-16.948,-3.784,71.823,-21.154,888.028626,-102.797859,-29.213928
2.176,28.008,-4.464,-17.6,58.525,12.244,888.014883,-102.808879,-29.226345
7.201,19.762,7.437,-26.881,41.655,-2.638,888.001567,-102.775817,-29.217463
4.753,21.342,4.574,-15.631,43.662,-13.22,888.043316,-102.780006,-29.242775
3.107,46.372,-26.512,-14.259,85.748,-4.488,888.028575,-102.791380,-29.232143
8.739,15.071,14.494,-25.817,31.857,-21.369,888.009968,-102.752409,-29.201657
2.829,17.898,8.776,-4.473,36.92,-29.031,888.037568,-102.806618,-29.213396
-12.712,30.907,-3.271,18.113,63.984,12.67,888.068105,-102.815957,-29.215396
-0.262,47.57,-28.261,1.342,86.496,-23.904,888.037732,-102.782977,-29.232445
3.013,36.515,-14.799,-4.293,69.393,-28.996,888.018959,-102.753639,-29.216693
-3.597,18.156,8.549,2.032,38.145,-4.322,888.003619,-102.793889,-29.206061
3.503,18.266,8.388,-8.52,37.579,-23.813,888.041141,-102.772632,-29.210118
