j1,j2,j3,j4,x,y,z
-23.375,86.493,6.551,-86.105,942.410904,-229.133508,-107.595637
82.986,-56.705,22.301,-52.096,1149.451758,-521.204425,-125.433156
54.134,78.654,4.101,-13.389,1454.353490,-415.247387,-119.676528
-71.73,-43.214,39.749,26.447,1102.505077,592.724280,-160.726497
328.587,66.685,34.392,12.152,756.738046,-155.251327,-130.088638
