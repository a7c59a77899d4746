distance      positions
       0              1
       1              2
       2              3
       3              5
       4              7
       5             10
       6             18
       7             18
       8             21
       9             26
      10             39
      11             51
      12             48
      13             61
      14             73
      15             89
      16            108
      17            123
      18            100
      19             69
      20             56
      21             43
      22             25
      23             14
      24              7
      25              5
      26              1
      27              1
   total           1024

A farthest position, at distance 27, from the bottom up:
A:
B:
C:
D: 5 4 3 2 1

The goal is at distance 27.

A shortest route to the goal:
1. disk 1: A -> C
2. disk 1: C -> D
3. disk 2: A -> C
4. disk 3: A -> B
5. disk 2: C -> A
6. disk 2: A -> B
7. disk 4: A -> C
8. disk 1: D -> A
9. disk 4: C -> D
10. disk 1: A -> B
11. disk 5: A -> C
12. disk 4: D -> A
13. disk 5: C -> D
14. disk 4: A -> C
15. disk 4: C -> D
16. disk 1: B -> C
17. disk 1: C -> D
18. disk 2: B -> C
19. disk 2: C -> A
20. disk 3: B -> C
21. disk 2: A -> B
22. disk 1: D -> A
23. disk 3: C -> D
24. disk 2: B -> C
25. disk 2: C -> D
26. disk 1: A -> C
27. disk 1: C -> D
