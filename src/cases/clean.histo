1 271451230
2 13572578
3 452523
4 11833
5 2315
6 6966
7 19892
8 49730
9 110511
10 221022
11 401859
12 669770
13 1030434
14 1472100
15 1962940
16 2454027
17 2887921
18 3210646
19 3383515
20 3391291
21 3244612
22 2976578
23 2635164
24 2274028
25 1944114
26 1687614
27 1534738
28 1502888
29 1597365
30 1812764
31 2134497
32 2540274
33 3001635
34 3485756
35 3957674
36 4382944
37 4730495
38 4975351
39 5100812
40 5099755
41 4974856
42 4737714
43 4407062
44 4006370
45 3561196
46 3096684
47 2635473
48 2196227
49 1792839
50 1434272
51 1124920
52 865324
53 653076
54 483760
55 351826
56 251305
57 176355
58 121624
59 82457
60 54972
61 36047
62 23256
63 14766
64 9229
65 5679
66 3442
67 2055
68 1209
69 701
70 400
71 226
72 125
73 69
74 37
75 20
76 10
77 5
78 3
79 1
80 1
