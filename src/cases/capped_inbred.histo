1 1068132408
2 33282659
3 1528221
4 112603
5 11861
6 5930
7 15753
8 45032
9 116460
10 270355
11 573748
12 1119157
13 2029635
14 3430918
15 5435320
16 8122016
17 11465309
18 15365789
19 19578164
20 23818448
21 27732797
22 30948761
23 33196666
24 34267149
25 34122220
26 32821330
27 30535063
28 27521622
29 24065261
30 20462129
31 16933416
32 13680198
33 10819514
34 8425586
35 6503348
36 5039733
37 3983824
38 3270681
39 2844391
40 2636193
41 2594431
42 2657671
43 2795560
44 2967381
45 3144799
46 3306702
47 3444460
48 3532703
49 3576599
50 3562962
51 3504242
52 3400519
53 3253847
54 3070057
55 2868209
56 2654902
57 2435996
58 2218534
59 2012674
60 1820880
61 1652904
62 1505790
63 1379423
64 1276683
65 1197242
66 1137776
67 1090320
68 1060315
69 1037515
70 1023156
71 1011496
72 1001290
73 991185
74 975680
75 958039
76 933166
77 904138
78 870960
79 829070
80 788273
81 741450
82 690512
83 640289
84 586960
85 533055
86 482994
87 432347
88 384695
89 339630
90 298147
91 258559
92 222968
93 191098
94 161570
95 137439
96 114431
97 95672
98 78646
99 64574
100 52768
101 43212
102 34592
103 27457
104 21854
105 17138
106 13564
107 10523
108 8269
109 6215
110 4821
111 3638
112 2756
113 2137
114 1581
115 1194
116 905
117 671
118 442
119 356
120 225
121 185
122 160
123 101
124 77
125 67
126 58
127 56
128 52
129 73
130 82
131 88
132 113
133 142
134 179
135 210
136 262
137 303
138 355
139 446
140 576
141 691
142 803
143 938
144 1149
145 1411
146 1649
147 1848
148 2199
149 2496
150 4361946
