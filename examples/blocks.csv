level,rock,wet_kg,moisture,ni,fe,sio2,mgo,al2o3
120,LIM,1010400,38.2,0.82,47.1,5.2,1.1,11.4
120,LIM,1032750,37.5,1.08,45.3,7.9,1.8,9.6
120,LIM,998210,39.0,1.27,42.8,11.4,3.2,8.1
120,LIM,1021330,36.4,1.46,35.6,19.7,6.5,6.3
115,LIM,1040120,36.1,1.31,38.9,15.2,4.8,7.2
115,SAP,1102480,33.8,1.58,22.4,36.5,17.9,3.1
115,SAP,1087960,34.6,1.94,18.7,39.1,21.3,2.2
115,SAP,1115205,32.9,2.21,16.2,40.4,23.0,1.8
110,SAP,1130640,31.7,2.05,14.9,41.2,24.6,1.5
110,SAP,1168900,29.5,1.73,12.8,42.0,27.1,1.2
110,SAP,1204315,26.3,1.22,10.1,42.7,30.8,0.9
110,BRK,1562080,12.4,0.41,6.6,41.5,38.2,0.6
