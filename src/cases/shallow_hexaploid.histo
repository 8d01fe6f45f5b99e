1 613300870
2 72657852
3 67129175
4 58215613
5 46341206
6 36429135
7 29802577
8 26044708
9 24232372
10 23616024
11 23604058
12 23781278
13 23854740
14 23637719
15 23048537
16 22065983
17 20758752
18 19194967
19 17454754
20 15665145
21 13882480
22 12174428
23 10594604
24 9167355
25 7911928
26 6821973
27 5905964
28 5135113
29 4493563
30 3970717
31 3540970
32 3183773
33 2888997
34 2641214
35 2430060
36 2249020
37 2093938
38 1951066
39 1820595
40 1703534
41 1589057
42 1485066
43 1389554
44 1293025
45 1204391
46 1119980
47 1043447
48 966095
49 895462
50 829628
51 763163
52 706281
53 650937
54 597699
55 548861
56 505970
57 461666
58 421266
59 385352
60 352315
61 319448
62 289681
63 263569
64 239459
65 215288
66 194645
67 175619
68 158130
69 141514
70 127146
71 113651
72 102061
73 90227
74 80302
75 71158
76 63093
77 55508
78 49867
79 43637
80 38300
81 33750
82 29708
83 26039
84 22735
85 20008
86 17356
87 14989
88 13102
89 11568
90 9789
91 8635
92 7397
93 6322
94 5636
95 4925
96 4067
97 3414
98 3018
99 2537
100 2295
101 1824
102 1623
103 1365
104 1127
105 1012
106 848
107 688
108 589
109 523
110 447
111 337
112 279
113 249
114 210
115 171
116 133
117 133
118 106
119 94
120 68
121 70
122 50
123 49
124 25
125 26
126 25
127 26
128 15
129 14
130 14
131 9
132 4
133 4
134 6
135 2
136 2
137 2
138 2
139 1
140 1
141 4
142 3
143 3
144 1
145 1
148 1
151 1
152 1
