// Names every file that a census has in its folder, and says what can be wrong with them.
//
// The checkpoint and the counts stay when it's finished. The rest are *working files*, which are
// cleared out once the checkpoint doesn't need them. Those are known by their names, which have a
// word and some numbers, so a file with any other name is the user's.
import io

pub const checkpoint_name = "checkpoint"
pub const counts_name = "counts"

const working_suffix = ".census"

// Only earlier versions wrote the last two. A new word would take names that the user may have.
const working_words: List<Text> = ["layer", "older", "stretch", "exits", "converted", "batch"]

// Two working files aren't runs: the trail, and a Journal's copy while that's being made. They
// share their word with the merged runs, but have one number where those have two. `run_name` makes
// sure that no run takes their names.
pub const trail_name = "older-0.census"
pub const draft_name = "older-1.census"

// A file doesn't have what was written to it.
pub data Damaged { name: Text }

pub table WrongFolder | reason: Str {
  not_folder          | "isn't a folder"
  in_use              | "is in use by another census"
  other_files         | "isn't empty, and has no census in it"
  other_puzzle        | "has the census of a different puzzle"
  no_route            | "was begun without --route, so start again with --route in an empty folder"
  too_old             | "has a census that's too old to resume, so start again in an empty folder"
  replaced            | "was moved or replaced while in use"
}

pub fn path_in(folder: Path, name: Str) -> Path { "{folder}/{name}" }

// These are the runs' labels. `part` numbers the span of a core, and `newest` is the distance of a
// run's last layer. Trickles use the same word as stretches.
pub const start_label = "layer-0"
pub fn layer_label(distance: Size, part: Int) -> Text { "layer-{distance}-{part}" }
pub fn merged_label(newest: Size, part: Int) -> Text { "older-{newest}-{part}" }
pub fn series_label(newest: Size) -> Text { "stretch-{newest}" }
pub fn exits_label(distance: Size, part: Int) -> Text { "exits-{distance}-{part}" }
pub fn batch_label(pile_label: Str, number: Size) -> Text { "{pile_label}-{number}" }

pub fn run_name(label: Str) -> Text {
  name = "{label}{working_suffix}"
  if not is_working_file(name) {
    panic("a run that's left behind has to be known by its name")
  }

  if name == trail_name or name == draft_name { panic("that name isn't for a run") }
  name
}

pub fn is_working_file(name: Str) -> Bool {
  claim if result { name.ends_with(".census") }

  label = name.strip_suffix(working_suffix) else return false
  (word, some(numbers)) = label.cut('-') else return false
  working_words.has(word) and numbers.split('-').all(number => number.parse_digits(10) is not none)
}

// If a power failure brings the file back, it's removed again when the census resumes.
pub fn remove_file(folder: Path, name: Str) {
  require is_working_file(name)

  claim before io.remove(path, _) { path == path_in(folder, name) and name.ends_with(".census") }

  io.remove(path_in(folder, name), durable: false)
}
