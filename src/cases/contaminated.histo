1 2000113500
2 200567499
3 21891664
4 6729159
5 9658319
6 15783865
7 22521806
8 28149958
9 31277529
10 31277511
11 28434099
12 23695083
13 18226987
14 13019276
15 8679517
16 5424698
17 3190999
18 1772777
19 933041
20 466521
21 222154
22 100984
23 43917
24 18327
25 7398
26 3000
27 1454
28 1254
29 1953
30 3692
31 7076
32 13247
33 24079
34 42490
35 72839
36 121398
37 196861
38 310834
39 478206
40 717309
41 1049720
42 1499600
43 2092465
44 2853361
45 3804482
46 4962367
47 6334937
48 7918671
49 9696332
50 11635599
51 13688940
52 15794930
53 17881053
54 19867837
55 21674004
56 23222147
57 24444365
58 25287275
59 25715872
60 25715872
61 25294301
62 24478356
63 23312720
64 21855675
65 20174469
66 18340426
67 16424262
68 14491996
69 12601736
70 10801488
71 9128018
72 7606682
73 6252067
74 5069244
75 4055395
76 3201628
77 2494775
78 1919057
79 1457512
80 1093134
81 809729
82 592485
83 428302
84 305930
85 215951
86 150663
87 103906
88 70845
89 47761
90 31840
91 20994
92 13692
93 8833
94 5638
95 3561
96 2226
97 1377
98 843
99 511
100 306
101 182
102 107
103 62
104 36
105 21
106 12
107 7
108 4
109 2
110 1
111 1
