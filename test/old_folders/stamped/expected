distance      positions
       0              1
       1              1
       2              2
       3              3
       4              7
       5             14
       6             31
       7             64
       8            137
       9            291
      10            630
      11           1336
      12           2854
      13           5921
      14          12043
      15          23658
      16          44738
      17          81038
      18         141712
      19         235547
      20         379331
      21         592883
      22         864488
      23        1220472
      24        1655097
      25        2035433
      26        2338484
      27        2569644
      28        2349182
      29        2019478
      30        1654983
      31         941861
      32         470116
      33         250141
      34          53932
      35           9388
      36           3421
      37             36
      38              1
      39              1
   total       19958400

A farthest position, at distance 39, from the bottom up:
A:
B:
C: 9 1 2 3 4 5 6 7 8
