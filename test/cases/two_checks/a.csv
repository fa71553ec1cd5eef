j1,j2,j3,j4,j5,j6,x,y,z
-71.834,87.882,-54.116,-25.46,41.688,60.899,884.501851,481.220861,-323.780239
75.327,-59.504,31.075,83.979,-79.551,31.716,1136.519495,1.493550,383.405806
62.176,-28.384,-44.876,17.422,-10.383,-58.532,1263.064153,77.319977,643.523708
