1 1894612174
2 168770802
3 14111975
4 1142747
5 90314
6 7059
7 518
8 34
9 14
10 39
11 108
12 313
13 851
14 2231
15 5171
16 11151
17 23081
18 45301
19 83252
20 145564
21 242164
22 384207
23 586611
24 855893
25 1199586
26 1615307
27 2094674
28 2614946
29 3152928
30 3681463
31 4157825
32 4549873
33 4825697
34 4963968
35 4963198
36 4827580
37 4561370
38 4204964
39 3779378
40 3305711
41 2826107
42 2355536
43 1926972
44 1542567
45 1218611
46 956263
47 753858
48 611105
49 524356
50 488147
51 503457
52 565339
53 670240
54 821584
55 1014090
56 1250427
57 1521193
58 1828961
59 2166940
60 2526131
61 2897458
62 3271511
63 3630093
64 3971797
65 4280551
66 4535258
67 4743007
68 4880616
69 4955302
70 4951555
71 4886191
72 4752182
73 4562942
74 4317038
75 4034259
76 3724040
77 3393467
78 3058847
79 2730185
80 2412054
81 2113784
82 1844102
83 1604501
84 1400923
85 1227530
86 1093318
87 991680
88 923192
89 883620
90 873171
91 884500
92 916619
93 965388
94 1024627
95 1095564
96 1171861
97 1247711
98 1323352
99 1396059
100 1460668
101 1516918
102 1562470
103 1597388
104 1618899
105 1630844
106 1631245
107 1623557
108 1602541
109 1577549
110 1550463
111 1521405
112 1495319
113 1475303
114 1464706
115 1465930
116 1481876
117 1514680
118 1571871
119 1643861
120 1738955
121 1859923
122 2000213
123 2167033
124 2347509
125 2548861
126 2766915
127 2997627
128 3229555
129 3471111
130 3705497
131 3937748
132 4154080
133 4360329
134 4545489
135 4704100
136 4831384
137 4930174
138 4999572
139 5031675
140 5031458
141 4991703
142 4919088
143 4817357
144 4683464
145 4519649
146 4332908
147 4125958
148 3904461
149 3671336
150 3420976
151 3175548
152 2923845
153 2673006
154 2436106
155 2196951
156 1970119
157 1758363
158 1559456
159 1372926
160 1197901
161 1042361
162 903456
163 774183
164 660358
165 561584
166 473120
167 396626
168 330318
169 274391
170 226426
171 184797
172 150917
173 121074
174 97498
175 78109
176 62437
177 49139
178 39121
179 29955
180 23334
181 18283
182 13980
183 10681
184 8148
185 6206
186 4655
187 3550
188 2525
189 1939
190 1384
191 995
192 724
193 527
194 414
195 285
196 209
197 142
198 123
199 54
200 44
201 35
202 19
203 24
204 6
205 7
206 4
207 2
208 4
209 2
218 1
