j1,j2,j3,j4,x,y,z
29.477,8.018,24.391,25.93,869.186165,-466.108725,-118.460942
6.357,22.216,47.3,21.026,752.849326,-335.913542,-139.566215
