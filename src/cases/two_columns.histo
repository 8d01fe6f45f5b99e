1 722578864
2 13632645
3 1030379
4 2128747
5 4900958
6 9471984
7 15790054
8 23142999
9 30317835
10 35966829
11 39069769
12 39265794
13 36903659
14 32867653
15 28187938
16 23804011
17 20374405
18 18083297
19 16892693
20 16524597
21 16605661
22 16789266
23 16799671
24 16480386
25 15751079
26 14668160
27 13277937
28 11732731
29 10135577
30 8594146
31 7184873
32 5960691
33 4927148
34 4109489
35 3465098
36 2974679
37 2612855
38 2340542
39 2145570
40 1998252
41 1893005
42 1806176
43 1737589
44 1683292
45 1626339
46 1571979
47 1517735
48 1458711
49 1398673
50 1336118
51 1265373
52 1197354
53 1122540
54 1051094
55 976844
56 908213
57 838616
58 771773
59 709171
60 653048
61 601039
62 552164
63 509188
64 469679
65 432538
66 399061
67 369374
68 340683
69 315388
70 290562
71 268961
72 246690
73 226230
74 207777
75 189439
76 172254
77 156445
78 141528
79 126100
80 113406
81 100812
82 89160
83 78679
84 68245
85 59779
86 51444
87 44232
88 37669
89 31906
90 26834
91 22590
92 19020
93 15601
94 12790
95 10406
96 8337
97 6796
98 5548
99 4199
100 3432
101 2707
102 2081
103 1634
104 1283
105 1013
106 754
107 582
108 415
109 320
110 229
111 171
112 118
113 96
114 77
115 46
116 41
117 28
118 18
119 17
120 9
121 6
122 5
123 1
124 1
125 3
130 1
