# Simulated: 480 million bases, 35% repeated, 0.8% of bases differing, word depth 24, k = 21.
1 2304070903
2 460885529
3 92378278
4 19081591
5 5251137
6 3872929
7 5524574
8 8107924
9 10819211
10 13063779
11 14442097
12 14817099
13 14383741
14 13534152
15 12750839
16 12462031
17 12880792
18 14041514
19 15744064
20 17704691
21 19566903
22 20981813
23 21723460
24 21650904
25 20785172
26 19230426
27 17167005
28 14818478
29 12397504
30 10094953
31 8023720
32 6267466
33 4846298
34 3754633
35 2950173
36 2391907
37 2027464
38 1807044
39 1697084
40 1660577
41 1676116
42 1714312
43 1768942
44 1822921
45 1866442
46 1892956
47 1903313
48 1884309
49 1844264
50 1777025
51 1693905
52 1596401
53 1486638
54 1368514
55 1253824
56 1145131
57 1043939
58 952091
59 873221
60 805901
61 753761
62 712373
63 679602
64 656011
65 640645
66 630971
67 621402
68 616810
69 610569
70 604946
71 596973
72 587136
73 575777
74 559963
75 543280
76 522802
77 501560
78 480057
79 455209
80 434397
81 412267
82 389986
83 370805
84 351341
85 332903
86 318379
87 303593
88 290811
89 279115
90 268875
91 258011
92 248149
93 238819
94 228308
95 220237
96 209471
97 200237
98 189375
99 179048
100 168720
101 158971
102 147836
103 136832
104 126705
105 116550
106 107572
107 98649
108 90986
109 83075
110 76879
111 71082
112 66292
113 62645
114 59278
115 56911
116 55262
117 54085
118 52890
119 53199
120 52942
121 53938
122 55267
123 55829
124 56970
125 58353
126 59583
127 60818
128 61777
129 63275
130 64116
131 64547
132 65190
133 65567
134 65718
135 65366
136 65006
137 64076
138 62941
139 61912
140 60881
141 59244
142 57216
143 55038
144 53068
145 51056
146 48546
147 45575
148 43117
149 40195
150 37608
151 35210
152 32553
153 30137
154 27669
155 25165
156 22904
157 20411
158 18242
159 16493
160 14921
161 12942
162 11220
163 9944
164 8762
165 7378
166 6491
167 5456
168 4771
169 4017
170 3359
171 2905
172 2313
173 1903
174 1668
175 1275
176 1138
177 863
178 670
179 560
180 450
181 359
182 277
183 236
184 142
185 127
186 101
187 96
188 45
189 44
190 28
191 23
192 23
193 16
194 16
195 6
196 7
197 7
198 5
199 2
200 3
202 2
203 1
206 1
207 1
