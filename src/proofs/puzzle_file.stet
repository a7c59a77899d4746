// Why a position that has each disk once has no disk in two places.
part of puzzle_file

spec fn times_in(stacks: [List<Int>], disk: Int) -> Int {
  stacks.sum(stack => stack.count(other => other == disk))
}

proof fn once_each_has_no_repeats(board: Board) {
  require every stack in board.stacks {
    every disk in stack { times_in(board.stacks, disk) == 1 }
  }

  claim has_no_repeats(board)
}
