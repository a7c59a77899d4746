pegs A B C
disks 4
link all
overhang 2
