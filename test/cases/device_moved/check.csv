j1,j2,j3,j4,j5,j6,x,y,z
-9.596,16.823,8.772,1.026,51.874,-6.586,1017.229064,-48.221766,-22.882723
1.567,30.135,15.044,-0.695,50.38,8.741,1066.422655,-115.415894,-131.108661
-7.953,23.873,10.881,-9.307,56.598,-10.8,1035.485225,-19.435607,-72.049089
10.075,26.003,24.222,5.507,48.623,-5.111,1132.561198,-137.498406,-139.190620
-1.359,12.851,28.622,6.691,51.901,-6.865,1123.305285,-84.044018,-86.094136
