j1,j2,j3,j4,x,y,z
31.16,-75.018,3.004,-87.379,788.300806,-147.735489,-97.495720
46.006,-45.079,19.708,22.464,831.386796,-361.938747,-111.967227
-28.004,-77.487,28.733,4.928,916.677374,392.118178,-137.244324
-59.734,-40.875,128.086,-8.154,948.710411,548.402949,-240.417952
46.006,-45.079,19.708,22.464,831.386796,-361.938747,-111.967227
406.006,-45.079,19.708,22.464,831.386796,-361.938747,-111.967227
