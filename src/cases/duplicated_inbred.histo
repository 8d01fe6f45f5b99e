1 2000000008
2 200000082
3 20000550
4 2002748
5 210993
6 56643
7 106694
8 261934
9 581652
10 1163268
11 2115039
12 3525094
13 5423313
14 7747851
15 10331166
16 12915702
17 15199047
18 16896950
19 17805463
20 17843863
21 17067297
22 15648710
23 13838853
24 11917842
25 10151018
26 8757312
27 7892582
28 7645678
29 8042702
30 9054896
31 10607151
32 12586073
33 14848048
34 17228411
35 19552538
36 21648890
37 23363042
38 24571010
39 25189926
40 25184371
41 24567408
42 23396241
43 21763345
44 19784586
45 17586178
46 15292276
47 13014680
48 10845558
49 8853513
50 7082809
51 5555143
52 4273187
53 3225047
54 2388923
55 1737399
56 1240999
57 870877
58 600605
59 407190
60 271460
61 178006
62 114843
63 72916
64 45573
65 28045
66 16997
67 10147
68 5969
69 3460
70 1977
71 1114
72 619
73 339
74 183
75 98
76 51
77 27
78 14
79 7
80 3
81 2
82 1
