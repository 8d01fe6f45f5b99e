1 2294114287
2 95665627
3 4763552
4 355485
5 241334
6 563430
7 1225243
8 2348428
9 4021160
10 6227721
11 8813118
12 11493949
13 13918471
14 15757337
15 16792782
16 16975606
17 16433704
18 15434740
19 14319836
20 13430217
21 13045226
22 13342044
23 14379289
24 16101102
25 18356023
26 20924928
27 23553181
28 25983148
29 27983772
30 29374429
31 30040841
32 29941800
33 29106658
34 27624823
35 25629553
36 23278952
37 20737062
38 18157534
39 15671487
40 13380292
41 11353123
42 9628481
43 8218526
44 7114962
45 6295337
46 5728862
47 5381206
48 5217979
49 5206909
50 5318881
51 5528113
52 5811758
53 6149249
54 6521599
55 6910847
56 7299730
57 7671633
58 8010787
59 8302657
60 8534445
61 8695618
62 8778383
63 8778036
64 8693147
65 8525552
66 8280152
67 7964548
68 7588530
69 7163478
70 6701728
71 6215928
72 5718451
73 5220883
74 4733612
75 4265534
76 3823874
77 3414115
78 3040025
79 2703764
80 2406046
81 2146349
82 1923134
83 1734080
84 1576303
85 1446563
86 1341439
87 1257486
88 1191351
89 1139870
90 1100136
91 1069540
92 1045797
93 1026955
94 1011387
95 997781
96 985109
97 972608
98 959748
99 946194
100 931784
101 916487
102 900381
103 883620
104 866411
105 848990
106 831602
107 814485
108 797858
109 781906
110 766779
111 752582
112 739378
113 727184
114 715975
115 705688
116 696228
117 687472
118 679277
119 671486
120 663934
121 656457
122 648895
123 641097
124 632930
125 624277
126 615042
127 605153
128 594560
129 583239
130 571187
131 558424
132 544989
133 530939
134 516347
135 501296
136 485879
137 470195
138 454345
139 438432
140 422556
141 406812
142 391289
143 376068
144 361220
145 346808
146 332882
147 319483
148 306639
149 294372
150 282690
151 271595
152 261079
153 251129
154 241725
155 232842
156 224452
157 216525
158 209027
159 201927
160 195191
161 188785
162 182680
163 176846
164 171256
165 165883
166 160707
167 155706
168 150863
169 146163
170 141593
171 137142
172 132801
173 128564
174 124423
175 120375
176 116417
177 112544
178 108756
179 105051
180 101428
181 97885
182 94421
183 91036
184 87728
185 84497
186 81341
187 78260
188 75251
189 72314
190 69448
191 66650
192 63920
193 61256
194 58658
195 56124
196 53652
197 51243
198 48896
199 46609
200 44383
201 42217
202 40111
203 38066
204 36081
205 34156
206 32291
207 30488
208 28745
209 27064
210 25444
211 23885
212 22389
213 20953
214 19579
215 18266
216 17014
217 15822
218 14689
219 13614
220 12597
221 11636
222 10730
223 9877
224 9077
225 8326
226 7625
227 6971
228 6361
229 5795
230 5269
231 4783
232 4334
233 3921
234 3540
235 3191
236 2871
237 2579
238 2312
239 2070
240 1849
241 1649
242 1468
243 1305
244 1158
245 1026
246 907
247 801
248 706
249 621
250 545
251 478
252 418
253 366
254 319
255 278
256 241
257 210
258 182
259 157
260 136
261 117
262 101
263 87
264 74
265 64
266 55
267 47
268 40
269 34
270 29
271 24
272 21
273 18
274 15
275 12
276 11
277 9
278 7
279 6
280 5
281 4
282 4
283 3
284 3
285 2
286 2
287 1
288 1
289 1
290 1
291 1
292 1
