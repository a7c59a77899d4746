1
2
3
5
7
10
18
18
21
26
39
51
48
61
