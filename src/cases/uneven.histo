1 271451658
2 13575172
3 462983
4 43605
5 80140
6 167860
7 310696
8 523420
9 825443
10 1245746
11 1823274
12 2597578
13 3589937
14 4781806
15 6101001
16 7424144
17 8597314
18 9469101
19 9925207
20 9913471
21 9452329
22 8621975
23 7542986
24 6350016
25 5167956
26 4095441
27 3197356
28 2505192
29 2022595
30 1733151
31 1608085
32 1612550
33 1710091
34 1865517
35 2046659
36 2225489
37 2378929
38 2489450
39 2545460
40 2541375
41 2477295
42 2358272
43 2193218
44 1993579
45 1771947
46 1540765
47 1311262
48 1092705
49 891999
50 713596
51 559682
52 430524
53 324924
54 240684
55 175043
56 125031
57 87741
58 60511
59 41024
60 27350
61 17934
62 11570
63 7346
64 4591
65 2825
66 1712
67 1022
68 601
69 349
70 199
71 112
72 62
73 34
74 18
75 10
76 5
77 3
78 1
79 1
