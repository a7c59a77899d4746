pegs A B C D
disks 6
link A -> B -> C -> D -> A
