x,y,z,rev,mill,mine
5,5,25,0,20,10
5,5,15,80,20,10
5,5,5,28,20,10
