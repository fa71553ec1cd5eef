j1,j2,j3,j4,x,y,z
29.477,8.018,24.391,25.93,869.186165,-466.108725,-118.460942
6.357,22.216,47.3,21.026,752.849326,-335.913542,-139.566215
25.418,5.801,39.05,23.19,826.131045,-431.234909,lost
22.279,16.736,31.104,34.415,843.707232,-437.469712,-124.797280
6.092,5.649,48.831,10.549,698.587500,-269.239003,-140.400496
