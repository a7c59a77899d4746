// Why a start that has each disk once has no disk in two places.
part of puzzle_file

spec fn times_in(stacks: [List<Int>], disk: Int) -> Int {
  stacks.sum(stack => stack.count(other => other == disk))
}

proof fn twice_in_a_stack(stack: [Int], a: Int, b: Int) {
  require 0 <= a < b < stack.size, stack[a] == stack[b]

  claim stack.count(other => other == stack[a]) >= 2

  prove stack == stack[..b] + stack[b..]
  prove stack[..b].count(other => other == stack[a]) >= 1
  prove stack[b..].count(other => other == stack[a]) >= 1
}

proof fn in_two_stacks(stacks: [List<Int>], disk: Int, a: Int, b: Int) {
  require 0 <= a < b < stacks.size, stacks[a].has(disk), stacks[b].has(disk)

  claim times_in(stacks, disk) >= 2

  prove stacks == stacks[..b] + stacks[b..]

  in_one_stack(stacks[..b], disk, a)
  in_one_stack(stacks[b..], disk, 0)
}

proof fn in_one_stack(stacks: [List<Int>], disk: Int, peg: Int) {
  require 0 <= peg < stacks.size

  claim times_in(stacks, disk) >= stacks[peg].count(other => other == disk)
}

proof fn once_each_has_no_repeats(board: Board) {
  require every stack in board.stacks {
    every disk in stack { times_in(board.stacks, disk) == 1 }
  }

  claim has_no_repeats(board)

  prove every peg, stack in board.stacks {
    every height, disk in stack {
      every other_peg, other_stack in board.stacks {
        every other_height, other in other_stack {
          if other == disk { other_peg == peg and other_height == height }
        }
      }
    }
  } by {
    if other_peg != peg {
      in_two_stacks(board.stacks, disk, min(peg, other_peg), max(peg, other_peg))
    } else if other_height != height {
      twice_in_a_stack(stack, min(height, other_height), max(height, other_height))
      in_one_stack(board.stacks, disk, peg)
    }
  }
}
