j1,j2,j3,j4,j5,j6,x,y,z
-5.107,-16.217,12.44,1.548,-33.94,-25.713,900.618402,-56.874167,354.501953
60.779,-44.832,10.908,-87.761,43.483,-29.535,1110.206972,-15.714160,410.979232
-81.775,-39.441,-46.777,81.563,-26.599,-38.182,1396.992909,-117.383313,628.957929
