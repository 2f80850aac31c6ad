distance,elevation,gravity
0,100,59.21
200,102,58.93
400,108,57.88
600,121,55.32
800,143,50.89
1000,168,45.88
1200,180,43.51
1400,171,45.57
