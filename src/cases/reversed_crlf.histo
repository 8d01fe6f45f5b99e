# 31 bases a word

81	1
80	1
79	3
78	5
77	11
76	21
75	39
74	73
73	136
72	248
71	447
70	793
69	1387
68	2393
67	4069
66	6815
65	11244
64	18272
63	29235
62	46045
61	71370
60	108838
59	163257
58	240804
57	349165
56	497560
55	696583
54	957800
53	1293029
52	1713261
51	2227237
50	2839726
49	3549657
48	4348333
47	5218011
46	6131197
45	7050957
44	7932514
43	8726182
42	9381544
41	9852513
40	10102703
39	10110462
38	9872827
37	9407927
36	8755501
35	7975653
34	7146172
33	6358950
32	5715893
31	5324326
30	5291346
29	5715997
28	6677951
27	8221958
26	10338797
25	12945883
24	15873255
23	18862444
22	21585169
21	23685033
20	24838493
19	24823100
18	23574637
17	21213889
16	18030414
15	14423779
14	10817631
13	7572274
12	4921958
11	2953170
10	1624243
9	812122
8	365455
7	146182
6	51168
5	15575
4	15148
3	453186
2	13572678
1	271451240
0	99
