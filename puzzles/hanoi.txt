# The Tower of Hanoi.
pegs A B C
disks 3
link all
