id,position,length,depth,height
A,1870,38,9,2
B,6,34,10.5,2
C,310,60,12,1.5
D,640,20,18.5,2.8
E,790,30,6,3
F,828,24,9.5,2.5
G,1180,22,4,1.5
H,1210,18,4.5,1.5
J,1195,40,15,2
K,1560,12,1.5,1.5
