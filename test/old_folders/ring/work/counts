1
1
1
2
1
2
3
3
4
4
4
4
6
7
8
8
8
9
8
9
9
8
10
12
14
17
18
17
16
17
17
19
20
19
23
23
22
22
22
22
23
26
26
31
35
36
39
42
43
44
42
40
43
42
42
42
41
40
44
