j1,j2,x,y,z
73.46,0.844,1302.432972,-467.717034,-337.889020
-39.269,46.045,800.042410,23.512929,-328.905037
21.306,-44.909,829.046451,-172.589508,-326.623524
73.754,86.901,1471.795276,-252.361786,-347.732355
55.839,72.39,1357.655824,-353.360539,-341.904528
-34.173,41.37,793.162386,-3.271466,-328.234975
71.791,33.117,1389.764611,-425.058348,-341.643332
-5.014,-71.874,842.056213,108.836392,-332.145471
-11.849,19.96,788.889565,-121.814407,-325.978992
74.342,83.989,1475.447355,-260.226555,-347.704528
-4.138,65.756,951.933710,-252.685711,-329.491082
-43.111,54.905,816.968171,27.723852,-329.662744
8.766,-87.472,874.022864,45.932472,-332.196380
39.547,-18.212,962.917150,-373.105861,-327.711541
58.472,30.268,1272.646929,-448.408737,-337.153276
-89.794,-1.156,1069.427035,492.542009,-346.514271
