1 804384055
2 160876811
3 21450241
4 2145024
5 171602
6 11440
7 654
8 33
9 1
255 130000001
