x,y
1000,2000
1100,2000
1100,2070
1000,2070
1000,2000
