1 271451486
2 13574119
3 458718
4 30569
5 47895
6 100172
7 185529
8 312849
9 493998
10 746710
11 1094827
12 1562670
13 2163683
14 2887407
15 3691070
16 4500882
17 5224282
18 5769718
19 6067517
20 6085175
21 5832886
22 5358734
23 4736323
24 4049263
25 3376850
26 2783820
27 2315187
28 1995537
29 1831316
30 1814498
31 1926410
32 2141060
33 2427868
34 2753940
35 3086164
36 3393276
37 3647892
38 3828353
39 3920148
40 3916692
41 3819319
42 3636477
43 3382269
44 3074535
45 2732793
46 2376279
47 2022335
48 1685266
49 1375721
50 1100575
51 863195
52 663996
53 501130
54 371208
55 269969
56 192836
57 135323
58 93327
59 63272
60 42182
61 27660
62 17845
63 11330
64 7082
65 4358
66 2641
67 1577
68 928
69 538
70 307
71 173
72 96
73 53
74 28
75 15
76 8
77 4
78 2
79 1
80 1
