distance      positions
       0              1
       1              2
       2              4
       3             12
       4             25
       5             42
       6             61
       7             69
       8             49
       9              5
   total            270

A farthest position, at distance 9, from the bottom up:
A: 2 3 4 1
B:
C:
