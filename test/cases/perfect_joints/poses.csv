j1,j2,j3,j4,j5,j6,x,y,z
5.867,26.439,19.701,0.0,35.009,0.0,959.916278,-141.213298,-138.647125
-0.595,25.195,17.463,0.0,40.454,0.0,944.265601,-105.512049,-118.775913
4.596,18.28,20.766,0.0,38.86,0.0,964.073847,-130.836001,-92.620571
6.102,15.31,26.067,0.0,51.886,0.0,1025.874877,-110.472083,-89.642340
-8.137,26.006,26.096,0.0,36.876,0.0,969.005764,-54.782636,-159.378954
2.698,15.824,29.027,0.0,39.017,0.0,998.626662,-104.309624,-114.894976
-2.792,28.655,28.19,0.0,47.891,0.0,1024.198840,-67.339274,-164.352387
6.11,29.528,10.568,0.0,47.035,0.0,951.122711,-147.175263,-112.249884
1.783,11.794,27.602,0.0,37.336,0.0,981.515108,-105.964753,-87.884660
-3.754,13.924,19.675,0.0,39.198,0.0,937.534254,-87.343087,-61.147882
3.964,10.25,25.561,0.0,41.658,0.0,988.839848,-115.712380,-68.636029
2.405,16.122,17.548,0.0,37.537,0.0,938.713413,-127.170223,-63.721783
-8.924,18.458,24.926,0.0,54.619,0.0,1000.454965,-43.743247,-97.474229
9.585,27.845,23.404,0.0,43.944,0.0,1015.211583,-135.624626,-152.756089
5.922,20.334,19.419,0.0,43.181,0.0,974.607688,-134.453552,-96.676979
4.93,15.316,19.753,0.0,38.443,0.0,958.045291,-135.717479,-69.961995
-7.53,21.788,17.221,0.0,44.031,0.0,935.929787,-64.757443,-95.369543
-4.905,18.211,27.586,0.0,40.359,0.0,981.385413,-68.853993,-120.693388
-0.429,12.844,17.55,0.0,51.095,0.0,969.794521,-97.135536,-41.166582
3.185,29.415,28.462,0.0,47.061,0.0,1036.794660,-90.827536,-169.790594
-2.034,19.76,25.869,0.0,40.816,0.0,980.474896,-84.740472,-121.741221
-1.013,11.142,10.602,0.0,37.243,0.0,903.591453,-116.183822,8.185225
-2.76,28.769,27.07,0.0,38.853,0.0,994.745374,-76.659783,-174.620361
2.269,18.442,25.646,0.0,44.834,0.0,998.425755,-101.998101,-110.677854
-7.997,17.239,12.899,0.0,47.132,0.0,922.623763,-64.268177,-46.266479
2.56,11.946,12.109,0.0,44.254,0.0,937.502260,-128.544071,-8.867444
2.584,24.027,12.54,0.0,36.671,0.0,917.121046,-137.460797,-89.880451
8.228,28.155,27.866,0.0,48.876,0.0,1047.088658,-110.662444,-159.810358
-7.259,28.868,28.175,0.0,50.57,0.0,1024.000403,-47.101082,-160.831574
-4.472,24.25,11.273,0.0,54.562,0.0,944.168815,-81.138348,-76.558008
8.793,11.674,27.162,0.0,54.324,0.0,1042.318622,-116.256857,-73.974404
8.443,10.638,11.713,0.0,47.771,0.0,964.996283,-156.378704,0.895643
-9.346,13.466,17.41,0.0,54.861,0.0,963.252188,-48.118543,-41.839242
8.996,24.014,16.87,0.0,49.63,0.0,991.386194,-145.486215,-102.403168
0.943,19.281,19.891,0.0,36.479,0.0,943.967970,-115.502722,-95.121204
-9.39,20.508,13.006,0.0,38.02,0.0,893.965949,-61.146340,-69.035046
-2.234,14.462,14.432,0.0,53.212,0.0,958.524476,-90.111814,-34.504549
-6.736,16.33,14.807,0.0,50.728,0.0,943.712907,-67.309159,-48.446000
-6.237,16.505,17.622,0.0,42.95,0.0,934.606316,-72.689826,-66.025274
1.021,23.242,24.327,0.0,51.105,0.0,1010.052389,-90.721768,-123.145156
3.331,29.452,13.283,0.0,42.694,0.0,944.220580,-131.307440,-126.160949
-9.203,25.179,12.292,0.0,37.003,0.0,890.129971,-63.435943,-96.651071
-9.356,20.855,25.728,0.0,46.306,0.0,983.911772,-45.065156,-122.078884
-4.13,19.421,24.483,0.0,38.372,0.0,961.549992,-78.582052,-115.898613
-7.599,12.244,29.665,0.0,53.396,0.0,1019.324016,-45.942275,-87.079084
3.519,24.589,23.019,0.0,43.867,0.0,992.001494,-111.817759,-134.206891
7.185,25.576,25.751,0.0,46.844,0.0,1024.603763,-116.982644,-144.847564
5.811,24.895,29.902,0.0,48.678,0.0,1046.792563,-98.896588,-150.638161
-8.126,21.907,10.655,0.0,37.342,0.0,883.665809,-71.842738,-66.070668
-9.44,28.426,28.958,0.0,51.649,0.0,1027.681975,-36.891564,-158.781880
-7.212,10.197,11.362,0.0,51.567,0.0,935.021021,-65.937095,5.274953
1.815,15.465,12.648,0.0,38.637,0.0,919.860013,-130.663701,-33.343835
-2.322,21.876,21.271,0.0,44.609,0.0,968.328906,-86.993630,-112.186986
-7.265,27.761,13.851,0.0,51.167,0.0,944.503785,-64.608934,-110.814415
8.962,26.191,20.271,0.0,46.854,0.0,1002.511245,-139.074352,-130.038962
7.235,20.616,23.885,0.0,44.409,0.0,1003.290953,-128.259573,-115.724058
7.987,13.087,28.383,0.0,52.1,0.0,1040.778218,-112.825132,-87.647954
-4.964,12.657,17.42,0.0,42.258,0.0,934.082821,-80.553967,-41.805472
-3.902,11.651,22.45,0.0,53.532,0.0,990.784644,-71.041386,-55.322303
-2.392,12.517,28.208,0.0,45.396,0.0,998.537428,-76.849785,-90.363780
