1 271451229
2 13572595
3 452641
4 12423
5 4678
6 14844
7 42401
8 106002
9 235560
10 471121
11 856584
12 1427642
13 2196376
14 3137693
15 4183625
16 5229616
17 6152688
18 6836762
19 7197523
20 7199385
21 6860105
22 6242909
23 5439834
24 4551891
25 3671426
26 2870197
27 2194256
28 1664739
29 1282472
30 1034177
31 898483
32 850738
33 866305
34 922498
35 999569
36 1081126
37 1154279
38 1209676
39 1241454
40 1247096
41 1227131
42 1184673
43 1124803
44 1053839
45 978571
46 905540
47 840423
48 787579
49 749783
50 728144
51 722183
52 730056
53 748865
54 775021
55 804625
56 833832
57 859166
58 877767
59 887569
60 887385
61 876913
62 856668
63 827856
64 792198
65 751733
66 708623
67 664958
68 622602
69 583070
70 547454
71 516387
72 490060
73 468263
74 450460
75 435876
76 423597
77 412657
78 402127
79 391185
80 379160
81 365572
82 350138
83 332771
84 313560
85 292740
86 270659
87 247738
88 224437
89 201216
90 178509
91 156700
92 136110
93 116987
94 99501
95 83751
96 69768
97 57526
98 46950
99 37934
100 30344
101 24033
102 18848
103 14639
104 11260
105 8579
106 6474
107 4841
108 3586
109 2632
110 1914
111 1379
112 985
113 698
114 489
115 341
116 235
117 161
118 109
119 73
120 49
121 32
122 21
123 14
124 9
125 6
126 4
127 2
128 1
129 1
130 1
