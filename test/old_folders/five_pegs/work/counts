1
4
12
32
84
232
372
920
1428
2856
