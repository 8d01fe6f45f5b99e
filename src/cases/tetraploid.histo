1 3561337521
2 258802565
3 25076526
4 2947995
5 422909
6 186377
7 368537
8 851264
9 1786586
10 3394274
11 5890863
12 9416467
13 13960121
14 19308591
15 25042924
16 30592805
17 35338408
18 38732006
19 40404746
20 40229950
21 38329713
22 35029495
23 30779044
24 26063567
25 21326486
26 16917156
27 13067558
28 9894243
29 7417429
30 5588247
31 4316605
32 3494841
33 3015007
34 2779712
35 2707629
36 2735220
37 2816118
38 2919288
39 3026681
40 3130758
41 3232063
42 3336900
43 3455135
44 3598152
45 3777025
46 4000967
47 4276124
48 4604785
49 4985027
50 5410801
51 5872418
52 6357368
53 6851373
54 7339572
55 7807710
56 8243229
57 8636166
58 8979783
59 9270881
60 9509801
61 9700106
62 9848015
63 9961634
64 10050068
65 10122510
66 10187371
67 10251532
68 10319777
69 10394437
70 10475254
71 10559478
72 10642157
73 10716590
74 10774890
75 10808613
76 10809397
77 10769555
78 10682598
79 10543647
80 10349714
81 10099851
82 9795164
83 9438709
84 9035284
85 8591140
86 8113638
87 7610885
88 7091359
89 6563559
90 6035683
91 5515359
92 5009436
93 4523825
94 4063408
95 3631998
96 3232346
97 2866198
98 2534372
99 2236868
100 1972986
101 1741452
102 1540546
103 1368221
104 1222211
105 1100132
106 999563
107 918116
108 853486
109 803497
110 766125
111 739515
112 721994
113 712067
114 708413
115 709880
116 715468
117 724320
118 735704
119 749000
120 763688
121 779330
122 795561
123 812076
124 828622
125 844985
126 860987
127 876477
128 891325
129 905421
130 918666
131 930977
132 942277
133 952501
134 961587
135 969485
136 976150
137 981543
138 985635
139 988403
140 989831
141 989913
142 988650
143 986051
144 982133
145 976923
146 970453
147 962763
148 953901
149 943920
150 932878
151 920840
152 907873
153 894048
154 879442
155 864130
156 848192
157 831707
158 814758
159 797426
160 779791
161 761936
162 743940
163 725882
164 707839
165 689886
166 672097
167 654542
168 637287
169 620398
170 603932
171 587947
172 572494
173 557619
174 543365
175 529766
176 516855
177 504657
178 493192
179 482474
180 472511
181 463308
182 454860
183 447163
184 440202
185 433962
186 428421
187 423555
188 419335
189 415731
190 412708
191 410231
192 408263
193 406764
194 405696
195 405018
196 404691
197 404675
198 404932
199 405423
200 406113
201 406966
202 407949
203 409031
204 410181
205 411373
206 412581
207 413782
208 414954
209 416080
210 417142
211 418126
212 419020
213 419812
214 420495
215 421061
216 421505
217 421824
218 422016
219 422079
220 422015
221 421826
222 421512
223 421080
224 420532
225 419873
226 419110
227 418249
228 417295
229 416256
230 415139
231 413950
232 412697
233 411387
234 410026
235 408622
236 407181
237 405708
238 404211
239 402694
240 401162
241 399620
242 398073
243 396523
244 394973
245 393427
246 391886
247 390351
248 388824
249 387304
250 385792
251 384287
252 382787
253 381290
254 379795
255 378299
256 376798
257 375290
258 373770
259 372235
260 370679
261 369099
262 367489
263 365846
264 364163
265 362435
266 360659
267 358827
268 356936
269 354980
270 352955
271 350855
272 348677
273 346415
274 344067
275 341628
276 339095
277 336465
278 333735
279 330903
280 327966
281 324924
282 321774
283 318517
284 315152
285 311679
286 308099
287 304412
288 300620
289 296725
290 292728
291 288633
292 284441
293 280158
294 275785
295 271328
296 266790
297 262175
298 257489
299 252737
300 247923
301 243054
302 238134
303 233170
304 228166
305 223130
306 218067
307 212984
308 207885
309 202778
310 197667
311 192560
312 187462
313 182379
314 177316
315 172280
316 167275
317 162306
318 157380
319 152501
320 147673
321 142901
322 138190
323 133543
324 128964
325 124457
326 120026
327 115673
328 111401
329 107214
330 103112
331 99099
332 95177
333 91347
334 87610
335 83967
336 80421
337 76970
338 73617
339 70360
340 67201
341 64139
342 61173
343 58304
344 55531
345 52853
346 50269
347 47777
348 45378
349 43069
350 40848
351 38715
352 36668
353 34704
354 32823
355 31022
356 29299
357 27652
358 26079
359 24579
360 23149
361 21787
362 20490
363 19257
364 18086
365 16973
366 15918
367 14919
368 13972
369 13076
370 12228
371 11428
372 10673
373 9960
374 9289
375 8657
376 8062
377 7502
378 6977
379 6484
380 6021
381 5588
382 5182
383 4802
384 4447
385 4116
386 3806
387 3517
388 3248
389 2998
390 2764
391 2547
392 2346
393 2159
394 1985
395 1825
396 1676
397 1538
398 1410
399 1292
400 1184
401 1083
402 991
403 905
404 827
405 755
406 688
407 627
408 571
409 520
410 473
411 430
412 390
413 354
414 321
415 291
416 264
417 239
418 216
419 195
420 177
421 159
422 144
423 130
424 117
425 105
426 95
427 85
428 76
429 69
430 62
431 55
432 50
433 44
434 40
435 35
436 32
437 28
438 25
439 23
440 20
441 18
442 16
443 14
444 13
445 11
446 10
447 9
448 8
449 7
450 6
451 5
452 5
453 4
454 4
455 3
456 3
457 3
458 2
459 2
460 2
461 2
462 1
463 1
464 1
465 1
466 1
467 1
468 1
469 1
