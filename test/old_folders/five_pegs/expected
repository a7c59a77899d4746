distance      positions
       0              1
       1              4
       2             12
       3             32
       4             84
       5            232
       6            372
       7            920
       8           1428
       9           2856
      10           5192
      11           8336
      12          15564
      13          25832
      14          36640
      15          64208
      16         108980
      17         144912
      18         207144
      19         339080
      20         433164
      21         344344
      22         157760
      23          45632
      24           8860
      25           1384
      26            144
      27              8
   total        1953125

A farthest position, at distance 27, from the bottom up:
A: 8 7 6 5 4 3 2 1
B: 9
C:
D:
E:
