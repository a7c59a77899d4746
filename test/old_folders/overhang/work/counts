1
3
9
24
61
141
310
555
1160
1893
2903
5833
8979
12330
20974
