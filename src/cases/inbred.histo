1 2000000002
2 200000022
3 20000131
4 2000592
5 202130
6 26389
7 18430
8 37171
9 73974
10 133159
11 218026
12 327436
13 454473
14 587152
15 711373
16 815574
17 895905
18 960618
19 1032673
20 1150110
21 1364159
22 1735250
23 2327078
24 3198895
25 4396370
26 5941873
27 7825565
28 9999141
29 12374081
30 14825753
31 17203641
32 19346708
33 21101679
34 22341268
35 22979244
36 22979861
37 22360250
38 21185774
39 19559579
40 17608492
41 15467763
42 13266998
43 11119054
44 9112872
45 7310425
46 5747288
47 4435912
48 3370530
49 2532648
50 1896299
51 1432502
52 1112634
53 910655
54 804301
55 775431
56 809765
57 896241
58 1026184
59 1192441
60 1388593
61 1608323
62 1844966
63 2091279
64 2339401
65 2581001
66 2807565
67 3010784
68 3182995
69 3317613
70 3409521
71 3455365
72 3453740
73 3405230
74 3312324
75 3179204
76 3011432
77 2815572
78 2598774
79 2368355
80 2131420
81 1894529
82 1663445
83 1442960
84 1236805
85 1047635
86 877082
87 725857
88 593880
89 480440
90 384351
91 304102
92 237992
93 184252
94 141129
95 106961
96 80221
97 59545
98 43747
99 31816
100 22908
101 16330
102 11527
103 8058
104 5579
105 3825
106 2598
107 1748
108 1166
109 770
110 504
111 327
112 210
113 134
114 85
115 53
116 33
117 20
118 12
119 7
120 4
121 3
122 2
123 1
124 1
