position_m,knm_per_kn,lane_1,lane_2
0,0,0,0
15,7.5,3.75,3
30,0,0,0
