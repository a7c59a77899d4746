pegs A B C D
disks 8
link all
overhang 1
