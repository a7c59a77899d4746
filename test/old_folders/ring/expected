distance      positions
       0              1
       1              1
       2              1
       3              2
       4              1
       5              2
       6              3
       7              3
       8              4
       9              4
      10              4
      11              4
      12              6
      13              7
      14              8
      15              8
      16              8
      17              9
      18              8
      19              9
      20              9
      21              8
      22             10
      23             12
      24             14
      25             17
      26             18
      27             17
      28             16
      29             17
      30             17
      31             19
      32             20
      33             19
      34             23
      35             23
      36             22
      37             22
      38             22
      39             22
      40             23
      41             26
      42             26
      43             31
      44             35
      45             36
      46             39
      47             42
      48             43
      49             44
      50             42
      51             40
      52             43
      53             42
      54             42
      55             42
      56             41
      57             40
      58             44
      59             44
      60             45
      61             52
      62             48
      63             49
      64             50
      65             46
      66             45
      67             42
      68             40
      69             42
      70             48
      71             51
      72             51
      73             53
      74             56
      75             55
      76             53
      77             53
      78             51
      79             55
      80             60
      81             58
      82             59
      83             65
      84             66
      85             66
      86             67
      87             63
      88             63
      89             60
      90             53
      91             48
      92             44
      93             41
      94             43
      95             40
      96             39
      97             48
      98             45
      99             45
     100             47
     101             43
     102             41
     103             41
     104             39
     105             37
     106             42
     107             39
     108             38
     109             41
     110             36
     111             36
     112             32
     113             27
     114             29
     115             30
     116             30
     117             28
     118             25
     119             24
     120             22
     121             18
     122             17
     123             15
     124             13
     125             12
     126              8
     127              5
     128              4
     129              4
     130              3
     131              3
     132              2
     133              1
     134              1
   total           4096

A farthest position, at distance 134, from the bottom up:
A:
B:
C:
D: 6 5 4 3 2 1
