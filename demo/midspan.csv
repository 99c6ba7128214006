position_m,knm_per_kn
0,0
15,7.5
30,0
