j1,j2,x,y,z
14.204,-29.939,1014.568448,-85.171785,-384.972327
49.17,57.934,1171.622737,-99.803472,14.314171
37.226,48.26,1122.855397,-111.965239,-14.195352
-22.782,27.58,998.148722,85.660956,-98.429140
47.861,22.078,1119.035595,-209.951923,-123.689161
-3.343,-47.916,1045.472522,7.105462,-460.631257
-7.899,13.306,965.601567,9.531585,-165.901303
49.561,55.993,1169.348459,-108.541852,8.990137
-2.759,43.837,1045.581928,8.119519,-29.736482
-28.741,36.603,1031.158933,109.585728,-59.970911
5.844,-58.315,1089.181358,-6.802587,-494.507298
26.365,-12.141,1023.590968,-155.203769,-297.372652
