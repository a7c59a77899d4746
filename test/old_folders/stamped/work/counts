1
1
2
3
7
14
31
64
137
291
630
1336
2854
