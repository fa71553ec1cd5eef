j1,j2,j3,x,y,z
145.839,162.39,55.827,1168.909189,-173.358912,-193.546381
131.37,161.791,123.117,1105.001940,-196.115154,-205.372614
84.986,18.126,78.151,1096.093626,-46.678279,-254.170450
109.96,164.342,173.989,1057.411430,-216.316109,-224.795816
85.862,155.756,46.889,1172.928351,-165.193143,-253.840500
144.905,98.766,2.528,1196.991817,-95.473893,-196.894219
129.547,71.788,148.472,1050.142819,-120.355165,-206.664106
120.268,0.206,88.844,1081.153659,-32.891871,-218.591905
156.168,43.904,58.537,1125.893468,-62.941436,-183.712703
156.685,34.392,102.152,1081.713461,-68.908276,-181.567954
