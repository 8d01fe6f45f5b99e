1 1349909103
2 54367745
3 2141845
4 90453
5 12935
6 29718
7 81859
8 201151
9 444908
10 890586
11 1636247
12 2777264
13 4397279
14 6518986
15 9096057
16 12016934
17 15061619
18 17994153
19 20522735
20 22440175
21 23582922
22 23859193
23 23315698
24 22048415
25 20253159
26 18132739
27 15895906
28 13739936
29 11818424
30 10250806
31 9082114
32 8339473
33 7998940
34 8023700
35 8342182
36 8891907
37 9593538
38 10364398
39 11149332
40 11876176
41 12504843
42 12970046
43 13270150
44 13377004
45 13286850
46 13008901
47 12574400
48 11979329
49 11274424
50 10471423
51 9621631
52 8747790
53 7870164
54 7009183
55 6199141
56 5449750
57 4765991
58 4151747
59 3613075
60 3144403
61 2749522
62 2415888
63 2135763
64 1906246
65 1721524
66 1573419
67 1449687
68 1354753
69 1275758
70 1213615
71 1161908
72 1119462
73 1085055
74 1053142
75 1027241
76 1001981
77 980250
78 961542
79 940285
80 925934
81 909805
82 892610
83 878494
84 861694
85 843707
86 828879
87 810413
88 791974
89 772208
90 751980
91 728120
92 703714
93 678369
94 649583
95 623832
96 592805
97 563914
98 532094
99 501171
100 470390
101 440809
102 409213
103 378155
104 348867
105 319822
106 292984
107 266459
108 242194
109 217700
110 196148
111 175404
112 156440
113 139454
114 123165
115 108669
116 95566
117 83554
118 72105
119 63009
120 53932
121 46780
122 40531
123 34282
124 29168
125 24837
126 20987
127 17691
128 14765
129 12559
130 10469
131 8611
132 7181
133 5962
134 4941
135 4022
136 3312
137 2656
138 2122
139 1741
140 1463
141 1182
142 928
143 725
144 599
145 508
146 401
147 285
148 234
149 165
150 132
151 116
152 90
153 78
154 64
155 48
156 27
157 24
158 15
159 14
160 12
161 11
162 8
163 8
164 5
167 3
168 1
170 1
171 1
172 1
