kind,name,x,y,capacity,newts
pond,Pond 1,4662,516,20,4
pond,Pond 2,4058,3682,19,7
pond,Pond 3,1719,768,36,15
pond,Pond 4,3193,3545,13,4
pond,Pond 5,3648,2181,12,5
pond,Pond 6,4842,837,26,5
pond,Pond 7,182,208,13,5
pond,Pond 8,3122,1774,12,3
pond,Pond 9,4322,1816,13,6
pond,Pond 10,4061,4529,40,7
pond,Pond 11,1891,1792,34,14
pond,Pond 12,176,3409,30,3
pond,Pond 13,2428,990,23,11
pond,Pond 14,4102,3457,33,16
pond,Pond 15,2485,2327,24,9
pond,Pond 16,4139,3222,43,18
pond,Pond 17,3934,1988,14,6
pond,Pond 18,1417,3007,38,17
pond,Pond 19,708,3595,35,16
pond,Pond 20,1341,4267,18,6
pond,Pond 21,4011,242,35,15
pond,Pond 22,2527,4859,14,6
pond,Pond 23,1381,4114,22,3
pond,Pond 24,1634,4420,12,6
pond,Pond 25,3313,4208,26,5
pond,Pond 26,3761,2205,34,17
pond,Pond 27,3143,4198,12,6
pond,Pond 28,4249,4598,20,3
pond,Pond 29,459,3941,39,11
pond,Pond 30,4134,3386,24,7
pond,Pond 31,3394,2835,34,0
pond,Pond 32,3753,4914,33,0
pond,Pond 33,1451,4511,26,9
pond,Pond 34,750,4514,23,4
pond,Pond 35,577,681,14,0
pond,Pond 36,119,2303,40,7
pond,Pond 37,896,1512,29,5
pond,Pond 38,569,1371,30,5
pond,Pond 39,4320,1377,28,10
pond,Pond 40,2412,3724,29,11
site,Site 1,4067,3881,32,
site,Site 2,193,2555,19,
site,Site 3,2812,3448,36,
site,Site 4,2116,890,24,
site,Site 5,4178,1712,28,
site,Site 6,170,1846,39,
site,Site 7,3254,1199,13,
site,Site 8,1312,3650,14,
site,Site 9,3495,4462,44,
site,Site 10,4231,3693,26,
site,Site 11,4291,251,26,
site,Site 12,4717,2631,37,
site,Site 13,481,2446,39,
site,Site 14,1737,388,20,
site,Site 15,579,626,31,
site,Site 16,2440,1296,31,
site,Site 17,4627,2067,38,
site,Site 18,69,4593,20,
site,Site 19,4838,1782,14,
site,Site 20,1405,4168,41,
site,Site 21,3096,1641,14,
site,Site 22,811,1685,34,
site,Site 23,4844,1590,39,
site,Site 24,855,3195,43,
site,Site 25,4129,4094,30,
site,Site 26,2665,3295,13,
site,Site 27,148,1285,30,
site,Site 28,2684,4614,24,
site,Site 29,2777,3516,20,
site,Site 30,2183,789,25,
