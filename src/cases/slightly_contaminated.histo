1 271452529
2 13578805
3 472398
4 59279
5 92417
6 147869
7 204024
8 248539
9 275002
10 287748
11 302935
12 345966
13 446777
14 634295
15 930643
16 1345427
17 1870892
18 2479314
19 3124109
20 3745323
21 4278878
22 4667560
23 4871089
24 4872764
25 4681261
26 4327523
27 3858018
28 3326305
29 2784971
30 2279443
31 1844419
32 1502847
33 1266845
34 1139700
35 1118134
36 1194255
37 1356920
38 1592499
39 1885224
40 2217404
41 2569722
42 2921816
43 3253184
44 3544358
45 3778210
46 3941208
47 4024413
48 4024088
49 3941805
50 3784057
51 3561430
52 3287458
53 2977315
54 2646500
55 2309673
56 1979720
57 1667134
58 1379698
59 1122467
60 897975
61 706604
62 547049
63 416800
64 312600
65 230844
66 167887
67 120277
68 84902
69 59062
70 40500
71 27380
72 18254
73 12002
74 7785
75 4983
76 3147
77 1962
78 1207
79 734
80 440
81 261
82 153
83 88
84 50
85 28
86 16
87 9
88 5
89 3
90 1
91 1
