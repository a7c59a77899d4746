# The Reve's puzzle, with a billion positions. Moving the tower takes 129 moves, but 588 positions
# are farther than that.
pegs A B C D
disks 15
link all
