j1,j2,j3,j4,x,y,z
32.841,21.96,49.717,17.089,970.509751,-524.366752,-144.127382
32.029,24.619,43.726,27.342,971.129580,-520.205523,-138.274644
19.829,7.787,26.328,31.214,788.852646,-388.853185,-116.831520
31.993,32.737,30.098,24.707,1015.445913,-530.425249,-125.936310
28.985,24.275,44.445,20.841,943.764041,-506.416518,-138.223274
24.642,25.579,28.049,32.684,905.543713,-477.424161,-120.997706
33.688,7.231,49.133,33.853,899.329708,-486.822059,-141.797080
25.051,6.336,46.969,8.829,830.198123,-438.258412,-138.059354
34.056,25.016,21.814,10.018,1003.702840,-536.253681,-117.129179
24.056,22.076,42.395,32.824,882.888857,-465.661399,-134.801071
11.556,5.098,47.671,5.393,729.516979,-321.558411,-137.243041
31.293,8.477,44.296,28.489,885.265342,-478.237921,-136.582879
31.336,21.518,46.361,11.05,957.306174,-517.953788,-140.460548
25.144,14.919,46.753,28.207,860.646514,-456.095320,-138.615625
19.145,20.792,20.792,6.025,848.152173,-441.331852,-112.333446
22.835,19.665,45.942,23.244,864.702482,-456.485856,-137.883519
9.163,15.877,43.027,20.69,746.982462,-335.955902,-132.981862
5.317,30.131,44.827,7.554,784.371868,-361.471804,-135.532885
21.301,16.435,43.622,14.335,841.788394,-440.746423,-135.017521
12.011,19.6,48.988,7.854,785.668488,-381.884930,-139.467738
