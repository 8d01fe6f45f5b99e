1 239738625
2 23977061
3 2428539
4 313235
5 171252
6 258914
7 404443
8 581454
9 776322
10 973277
11 1155376
12 1308327
13 1421866
14 1495703
15 1526652
16 1521878
17 1501480
18 1459889
19 1415932
20 1377963
21 1348935
22 1333020
23 1330027
24 1341375
25 1358353
26 1385565
27 1406448
28 1428077
29 1441654
30 1445735
31 1438222
32 1421069
33 1387764
34 1354323
35 1309724
36 1260039
37 1210327
38 1155481
39 1106162
40 1057464
41 1018148
42 980603
43 951721
44 933604
45 917078
46 908241
47 906547
48 908754
49 917694
50 931596
51 944487
52 964100
53 980181
54 999920
55 1015325
56 1032771
57 1043515
58 1049664
59 1051587
60 1051226
61 1045271
62 1032211
63 1016018
64 993930
65 965038
66 932171
67 896668
68 855339
69 813091
70 766382
71 720735
72 670779
73 621461
74 573914
75 525680
76 479055
77 434878
78 392709
79 350492
80 313826
81 278454
82 245846
83 216400
84 188232
85 164485
86 142042
87 122469
88 104893
89 89477
90 75951
91 64464
92 54688
93 45659
94 38094
95 31628
96 26022
97 21610
98 17952
99 14298
100 11869
101 9661
102 7756
103 6291
104 5099
105 4141
106 3262
107 2616
108 2019
109 1614
110 1249
111 983
112 747
113 609
114 491
115 352
116 278
117 220
118 162
119 134
120 97
121 61
122 46
123 46
124 34
125 29
126 18
127 14
128 5
129 11
130 3
131 6
132 1
133 1
134 2
135 1
137 1
138 1
139 1
