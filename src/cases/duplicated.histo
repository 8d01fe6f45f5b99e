1 259502028
2 25962170
3 2643682
4 405553
5 376510
6 703846
7 1202850
8 1805253
9 2410546
10 2901233
11 3183704
12 3221155
13 3042531
14 2726481
15 2371040
16 2063287
17 1859277
18 1777592
19 1804170
20 1903541
21 2031672
22 2147124
23 2218791
24 2229715
25 2177314
26 2070850
27 1927255
28 1766468
29 1607316
30 1464607
31 1347720
32 1260584
33 1202678
34 1170536
35 1159315
36 1164054
37 1180442
38 1205092
39 1235405
40 1269204
41 1304317
42 1338262
43 1368109
44 1390575
45 1402282
46 1400136
47 1381725
48 1345643
49 1291707
50 1220994
51 1135735
52 1039073
53 934733
54 826665
55 718699
56 614257
57 516151
58 426465
59 346531
60 276971
61 217794
62 168528
63 128353
64 96236
65 71051
66 51665
67 37009
68 26122
69 18170
70 12459
71 8423
72 5615
73 3692
74 2395
75 1533
76 968
77 603
78 371
79 226
80 135
81 80
82 47
83 27
84 16
85 9
86 5
87 3
88 1
89 1
