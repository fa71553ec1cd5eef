j1,j2,j3,j4,j5,j6,x,y,z
8.766,-87.472,39.547,-18.212,58.472,30.268,1239.822091,18.162275,156.084306
-89.794,-1.156,66.168,-46.096,-31.463,66.685,1072.928126,232.350033,-148.469374
-55.608,12.152,-47.049,84.157,54.572,-9.365,937.317928,80.748658,472.081453
-75.52,-32.39,1.429,77.91,-70.37,9.228,1305.559097,226.625207,490.313155
37.181,8.539,56.604,7.251,83.491,18.573,1276.847687,-61.934243,-74.309567
15.771,-9.902,17.332,-20.718,13.617,-37.741,922.667874,-152.975253,150.546306
-55.91,-56.389,20.299,28.199,-4.224,-73.832,1182.308883,147.910662,386.827677
46.369,67.819,76.209,61.643,71.671,76.155,1413.235933,-21.838226,-214.833654
7.308,-19.567,36.951,-40.386,56.093,62.907,1018.209616,-48.719445,18.481513
71.107,16.164,80.958,14.345,-8.899,28.844,1311.439908,-52.420658,-270.340154
89.326,75.049,52.799,-75.173,20.301,-2.44,1159.334707,-13.079898,-335.582314
23.427,62.114,-46.254,41.668,-68.916,-50.317,704.961723,-351.960227,125.305091
53.025,-30.143,56.864,-71.891,-63.655,35.581,1328.658138,-245.206534,49.053881
-81.858,13.296,73.803,6.156,32.506,-85.195,1279.323843,81.884115,-220.218119
24.3,19.141,13.672,-19.582,-23.375,86.493,950.170739,-395.678693,84.327947
-83.449,-86.105,82.986,-56.705,-67.699,-52.096,1128.176186,118.876701,153.218782
