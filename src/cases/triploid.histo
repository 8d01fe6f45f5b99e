1 1096022908
2 36028580
3 1723137
4 1040323
5 2262478
6 4370561
7 7282714
8 10673723
9 13981221
10 16580654
11 18000544
12 18072753
13 16958005
14 15055207
15 12852240
16 10785124
17 9149840
18 8077910
19 7561625
20 7504513
21 7774729
22 8247101
23 8828032
24 9463667
25 10135118
26 10845846
27 11606257
28 12419714
29 13272925
30 14132152
31 14945274
32 15648501
33 16175818
34 16468954
35 16485901
36 16206571
37 15634925
38 14797628
39 13739876
40 12519395
41 11199744
42 9843923
43 8509073
44 7242707
45 6080635
46 5046445
47 4152248
48 3400306
49 2785134
50 2295747
51 1917769
52 1635237
53 1432020
54 1292825
55 1203840
56 1153055
57 1130361
58 1127474
59 1137765
60 1156040
61 1178305
62 1201540
63 1223505
64 1242569
65 1257578
66 1267753
67 1272610
68 1271905
69 1265598
70 1253819
71 1236851
72 1215106
73 1189114
74 1159498
75 1126953
76 1092225
77 1056083
78 1019292
79 982588
80 946655
81 912097
82 879430
83 849060
84 821283
85 796276
86 774104
87 754727
88 738007
89 723726
90 711599
91 701291
92 692434
93 684642
94 677526
95 670710
96 663836
97 656581
98 648659
99 639827
100 629888
101 618695
102 606145
103 592184
104 576801
105 560024
106 541918
107 522578
108 502128
109 480711
110 458488
111 435631
112 412320
113 388736
114 365060
115 341467
116 318126
117 295191
118 272806
119 251100
120 230184
121 210153
122 191084
123 173037
124 156056
125 140168
126 125385
127 111704
128 99111
129 87581
130 77078
131 67561
132 58981
133 51283
134 44411
135 38307
136 32911
137 28163
138 24005
139 20380
140 17236
141 14520
142 12185
143 10186
144 8483
145 7038
146 5817
147 4789
148 3929
149 3211
150 2615
151 2122
152 1715
153 1382
154 1109
155 887
156 707
157 562
158 444
159 351
160 276
161 216
162 169
163 131
164 102
165 79
166 61
167 47
168 36
169 27
170 21
171 16
172 12
173 9
174 7
175 5
176 4
177 3
178 2
179 2
180 1
181 1
182 1
