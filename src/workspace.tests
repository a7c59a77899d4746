import system { FakeDisk }
import ./puzzle_file

with Fs, Disk, FileInfo, FileControl = FakeDisk.new()

fn beginning() -> Checkpoint {
  puzzle = puzzle_file.parse("pegs A B C\ndisks 2") catch _ { panic("it's valid") }
  Checkpoint.beginning(puzzle, wants_route: false)
}

type Numbers = List<u16> where it.size <= 3

// Only earlier versions wrote the last two.
const words_of_runs: List<Text> = ["layer", "older", "stretch", "exits", "converted", "batch"]
const other_words: List<Text> = ["answer", "layers", "my-layer", "Layer", ""]

test "a file is cleared out just if it's named as a run is" (numbers: Numbers, choice: u8) {
  words = words_of_runs + other_words
  word = words[Int(choice) % words.size]
  ending = each(".census", "-.census", "-old.census", " copy.census", ".census.bak", ".txt")
  name = word + numbers.map(number => "-{number}").join("") + ending
  path: Path = "work/{name}"
  _ = Workspace.open("work", beginning())
  io.save(path, "mine")
  _ = Workspace.open("work", beginning())

  is_run = words_of_runs.has(word) and not numbers.is_empty() and ending == ".census"
  expect io.exists(path) == not is_run
}

type Action = save | release

test "nothing is saved or cleared out in a folder that has taken the place of its own" {
  (action, is_removed) = (each(Action.all), each(false, true))
  var (workspace, checkpoint) = Workspace.open("work", beginning())
  if is_removed { io.remove_tree("work") } else { io.rename("work", "moved") }
  io.make_folders("work")
  names: List<Text> = ["checkpoint", "layer-1-0.census"]
  for name in names { io.save("work/{name}", "theirs") }

  match action {
    :save => expect workspace.save(checkpoint) fails WrongFolder.replaced
    :release => expect workspace.release(names) fails WrongFolder.replaced
  }

  expect io.list_names("work") == names
  for name in names { expect io.read_text("work/{name}") == "theirs" }
}
