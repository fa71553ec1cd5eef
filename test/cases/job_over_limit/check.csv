j1,j2,j3,j4,x,y,z
31.16,-75.018,3.004,-87.379,775.286223,-178.916575,-96.077791
46.006,-45.079,19.708,22.464,827.196781,-398.496029,-110.763663
-28.004,-77.487,28.733,4.928,889.081222,397.639908,-135.957767
-59.734,-40.875,128.086,-8.154,929.922424,573.931429,-239.788249
