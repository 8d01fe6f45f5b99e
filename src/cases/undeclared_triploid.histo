1 271451228
2 13572563
3 452419
4 11311
5 227
6 8
7 16
8 61
9 203
10 609
11 1661
12 4153
13 9584
14 20536
15 41072
16 77010
17 135901
18 226501
19 357633
20 536448
21 766354
22 1045027
23 1363079
24 1703848
25 2044620
26 2359183
27 2621330
28 2808602
29 2905523
30 2905669
31 2812220
32 2636986
33 2398224
34 2117780
35 1818154
36 1519985
37 1240296
38 991615
39 781910
40 615126
41 492082
42 411473
43 370775
44 366939
45 396810
46 457293
47 545303
48 657590
49 790512
50 939824
51 1100559
52 1267018
53 1432901
54 1591569
55 1736396
56 1861200
57 1960674
58 2030786
59 2069100
60 2074979
61 2049657
62 1996168
63 1919159
64 1824591
65 1719379
66 1610993
67 1507050
68 1414946
69 1341513
70 1292742
71 1273566
72 1287689
73 1337477
74 1423889
75 1546449
76 1703253
77 1891021
78 2105182
79 2340005
80 2588777
81 2844026
82 3097790
83 3341915
84 3568383
85 3769647
86 3938951
87 4070619
88 4160298
89 4205131
90 4203857
91 4156821
92 4065908
93 3934397
94 3766752
95 3568361
96 3345251
97 3103788
98 2850386
99 2591241
100 2332107
101 2078110
102 1833624
103 1602195
104 1386516
105 1188443
106 1009056
107 848740
108 707284
109 583997
110 477817
111 387420
112 311320
113 247955
114 195754
115 153199
116 118862
117 91432
118 69737
119 52742
120 39557
121 29422
122 21705
123 15882
124 11527
125 8300
126 5928
127 4201
128 2954
129 2061
130 1427
131 980
132 668
133 452
134 304
135 203
136 134
137 88
138 57
139 37
140 24
141 15
142 10
143 6
144 4
145 2
146 1
147 1
148 1
