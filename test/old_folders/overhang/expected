distance      positions
       0              1
       1              3
       2              9
       3             24
       4             61
       5            141
       6            310
       7            555
       8           1160
       9           1893
      10           2903
      11           5833
      12           8979
      13          12330
      14          20974
      15          30340
      16          31524
      17          36738
      18          47280
      19          34580
      20          13566
      21           2685
      22            263
      23              8
   total         252160

A farthest position, at distance 23, from the bottom up:
A: 7 8 6 4 5 3 2 1
B:
C:
D:
