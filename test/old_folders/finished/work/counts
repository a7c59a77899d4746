1
2
4
12
25
42
61
69
49
5
