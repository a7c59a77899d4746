pegs A B C
disks 9
link A -> B -> C -> A
overhang 8
