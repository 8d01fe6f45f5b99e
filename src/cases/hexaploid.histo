1 2718447893
2 193508896
3 17194274
4 1811377
5 381483
6 536984
7 1248630
8 2661408
9 5077925
10 8762829
11 13812961
12 20054153
13 27003088
14 33922052
15 39959742
16 44336452
17 46514541
18 46302544
19 43867971
20 39666296
21 34318030
22 28474645
23 22707933
24 17442227
25 12932383
26 9278262
27 6460814
28 4385160
29 2919940
30 1927190
31 1281271
32 878219
33 638121
34 503271
35 434306
36 405870
37 402621
38 415974
39 441607
40 477684
41 523614
42 579251
43 644401
44 718562
45 800835
46 889962
47 984444
48 1082713
49 1183317
50 1285093
51 1387312
52 1489755
53 1592741
54 1697080
55 1803966
56 1914833
57 2031174
58 2154355
59 2285452
60 2425109
61 2573454
62 2730060
63 2893970
64 3063769
65 3237704
66 3413816
67 3590103
68 3764661
69 3935807
70 4102182
71 4262795
72 4417044
73 4564682
74 4705757
75 4840523
76 4969339
77 5092563
78 5210457
79 5323102
80 5430347
81 5531780
82 5626729
83 5714287
84 5793367
85 5862769
86 5921253
87 5967619
88 6000785
89 6019847
90 6024128
91 6013213
92 5986958
93 5945489
94 5889183
95 5818632
96 5734604
97 5638002
98 5529810
99 5411059
100 5282780
101 5145983
102 5001630
103 4850625
104 4693809
105 4531963
106 4365816
107 4196063
108 4023370
109 3848397
110 3671808
111 3494280
112 3316513
113 3139228
114 2963172
115 2789106
116 2617801
117 2450025
118 2286527
119 2128025
120 1975195
121 1828649
122 1688932
123 1556506
124 1431745
125 1314932
126 1206251
127 1105797
128 1013571
129 929487
130 853384
131 785029
132 724129
133 670340
134 623281
135 582537
136 547676
137 518252
138 493817
139 473927
140 458148
141 446060
142 437263
143 431379
144 428051
145 426951
146 427774
147 430243
148 434103
149 439127
150 445106
151 451856
152 459212
153 467027
154 475169
155 483524
156 491989
157 500473
158 508896
159 517187
160 525285
161 533133
162 540683
163 547892
164 554721
165 561136
166 567109
167 572612
168 577623
169 582123
170 586094
171 589523
172 592397
173 594707
174 596448
175 597614
176 598203
177 598214
178 597650
179 596515
180 594815
181 592557
182 589751
183 586409
184 582544
185 578172
186 573308
187 567971
188 562181
189 555958
190 549323
191 542302
192 534916
193 527192
194 519156
195 510833
196 502250
197 493435
198 484415
199 475218
200 465871
201 456403
202 446839
203 437207
204 427534
205 417845
206 408165
207 398519
208 388930
209 379421
210 370013
211 360727
212 351582
213 342596
214 333785
215 325166
216 316753
217 308558
218 300593
219 292868
220 285392
221 278172
222 271214
223 264523
224 258102
225 251954
226 246079
227 240478
228 235149
229 230089
230 225295
231 220763
232 216488
233 212462
234 208680
235 205134
236 201815
237 198714
238 195824
239 193132
240 190631
241 188308
242 186154
243 184157
244 182308
245 180594
246 179005
247 177530
248 176158
249 174878
250 173681
251 172555
252 171490
253 170478
254 169508
255 168572
256 167661
257 166766
258 165881
259 164997
260 164107
261 163206
262 162287
263 161344
264 160372
265 159367
266 158325
267 157242
268 156113
269 154938
270 153712
271 152435
272 151104
273 149718
274 148277
275 146780
276 145226
277 143616
278 141950
279 140229
280 138454
281 136627
282 134748
283 132820
284 130844
285 128823
286 126759
287 124653
288 122510
289 120331
290 118119
291 115878
292 113609
293 111316
294 109002
295 106670
296 104322
297 101963
298 99595
299 97220
300 94843
301 92465
302 90090
303 87721
304 85360
305 83009
306 80673
307 78352
308 76050
309 73768
310 71510
311 69277
312 67070
313 64893
314 62746
315 60632
316 58551
317 56506
318 54498
319 52527
320 50596
321 48704
322 46854
323 45045
324 43278
325 41554
326 39873
327 38236
328 36643
329 35094
330 33589
331 32128
332 30711
333 29338
334 28008
335 26722
336 25478
337 24277
338 23118
339 22000
340 20923
341 19886
342 18888
343 17929
344 17008
345 16124
346 15276
347 14463
348 13686
349 12941
350 12230
351 11550
352 10901
353 10282
354 9692
355 9130
356 8595
357 8086
358 7603
359 7144
360 6708
361 6295
362 5904
363 5533
364 5183
365 4851
366 4538
367 4243
368 3964
369 3701
370 3453
371 3220
372 3001
373 2795
374 2601
375 2420
376 2249
377 2089
378 1940
379 1800
380 1669
381 1546
382 1432
383 1325
384 1226
385 1133
386 1046
387 966
388 891
389 821
390 757
391 697
392 641
393 590
394 542
395 498
396 457
397 419
398 384
399 352
400 322
401 295
402 270
403 246
404 225
405 205
406 187
407 171
408 156
409 142
410 129
411 117
412 107
413 97
414 88
415 80
416 72
417 65
418 59
419 54
420 48
421 44
422 40
423 36
424 32
425 29
426 26
427 24
428 21
429 19
430 17
431 15
432 14
433 12
434 11
435 10
436 9
437 8
438 7
439 6
440 6
441 5
442 5
443 4
444 4
445 3
446 3
447 3
448 2
449 2
450 2
451 2
452 1
453 1
454 1
455 1
456 1
457 1
458 1
459 1
460 1
