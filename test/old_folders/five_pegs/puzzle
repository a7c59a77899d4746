pegs A B C D E
disks 9
link all
