station,distance,elevation,gravity
S01,0,402.00,979811.972
S02,100,403.49,979811.643
S03,200,404.42,979811.486
S04,300,404.57,979811.527
S05,400,404.15,979811.623
S06,500,403.64,979811.669
S07,600,403.46,979811.648
S08,700,403.70,979811.660
S09,800,404.02,979811.510
S10,900,403.94,979811.480
S11,1000,403.16,979811.743
S12,1100,401.78,979811.935
S13,1200,400.27,979812.355
S14,1300,399.22,979812.642
S15,1400,398.99,979812.676
S16,1500,399.47,979812.548
S17,1600,400.22,979812.433
S18,1700,400.74,979812.243
S19,1800,400.81,979812.189
S20,1900,400.62,979812.169
S21,2000,400.63,979812.282
