pegs A B C D
disks 5
link A -> B -> C -> D -> A
link A <-> C
goal D all
