station,distance,elevation,gravity
S01,0,412.08,979809.894
S02,50,414.17,979809.489
S03,100,415.46,979809.215
S04,150,415.64,979809.212
S05,200,415.19,979809.331
S06,250,415.39,979809.284
S07,300,417.81,979808.813
S08,350,423.80,979807.506
S09,400,433.95,979805.416
S10,450,447.75,979802.521
S11,500,463.70,979799.194
S12,550,479.58,979795.896
S13,600,493.05,979793.092
S14,650,502.18,979791.184
S15,700,505.84,979790.410
S16,750,503.94,979790.833
S17,800,497.21,979792.184
S18,850,486.91,979794.254
S19,900,474.42,979796.889
S20,950,461.04,979799.649
S21,1000,447.87,979802.392
S22,1050,436.02,979804.909
S23,1100,426.72,979806.816
S24,1150,421.39,979807.896
S25,1200,421.40,979807.969
S26,1250,427.44,979806.718
S27,1300,438.70,979804.376
S28,1350,452.30,979801.573
S29,1400,463.78,979799.209
S30,1450,468.79,979798.190
S31,1500,465.28,979798.910
S32,1550,454.70,979801.116
S33,1600,441.09,979803.977
S34,1650,428.87,979806.435
S35,1700,420.70,979808.116
S36,1750,416.86,979808.909
S37,1800,415.84,979809.136
S38,1850,415.69,979809.104
S39,1900,414.97,979809.291
S40,1950,413.29,979809.557
S41,2000,411.14,979810.000
