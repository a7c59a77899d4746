// What a census should print, for the tests that check its whole output.
import server/scenarios { CommandResult }

pub type Goal = at(Size) | out_of_reach

pub data Answer {
  counts: List<Int>,
  farthest: List<Text>,  // a line for each peg
  goal: Goal? = none,
  route: Text? = none,  // a word for each move, where 2:A>C takes disk 2 from A to C
}

pub fn Answer.without_route(self) -> Answer { Answer { ..self, route: none } }

pub fn Answer.printed(self) -> CommandResult { CommandResult { stdout: @output() } }

pub fn Answer.output(self) -> Text {
  var output = row("distance", "positions")
  for distance, count in @counts { output.add(row("{distance}", "{count}")) }
  output.add(row("total", "{@counts.sum()}"))
  output.add("\nA farthest position, at distance {@counts.size - 1}, from the bottom up:\n")
  for line in @farthest { output.add("{line}\n") }
  output.add(match @goal {
    some(:at(distance)) => "\nThe goal is at distance {distance}.\n"
    some(:out_of_reach) => "\nThe goal can't be reached.\n"
    none => ""
  })

  moves = @route else return output
  output.add("\nA shortest route to {if @goal is none { "that position" } else { "the goal" }}:\n")
  for i, move in moves.words().list() {
    output.add("{i + 1}. disk {move.replace(":", ": ").replace(">", " -> ")}\n")
  }

  output
}

fn row(left: Str, right: Str) -> Text { "{left.pad_start(8)}{right.pad_start(15)}\n" }

test "an Answer is laid out as README.md shows" {
  answer = Answer {
    counts: [1, 2, 2, 4],
    farthest: ["A: 1", "B: 2", "C:"],
    goal: :at(3),
    route: "1:A>B 2:A>C 1:B>C",
  }

  expect answer.output() == """
    distance      positions
           0              1
           1              2
           2              2
           3              4
       total              9

    A farthest position, at distance 3, from the bottom up:
    A: 1
    B: 2
    C:

    The goal is at distance 3.

    A shortest route to the goal:
    1. disk 1: A -> B
    2. disk 2: A -> C
    3. disk 1: B -> C

    """
}
