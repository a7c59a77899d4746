// census PUZZLE FOLDER [--memory SIZE] [--save-every TIME] [--route]
import cli
import cores
import io
import settings
import system
import ./census
import ./folder_files { Damaged, WrongFolder }
import ./footprint
import ./journal { Journal }
import ./packing { TooWide }
import ./plan { Memory, Plan }
import ./puzzle { Puzzle }
import ./puzzle_file { Mistake }
import ./runs
import ./tally
import ./trail
import ./workspace

// It overwrites only the checkpoint, the counts and the trail, and removes only working files.
// Any other file that it writes is one that it has just created. Each of the functions below says
// which path it uses.
claim never uses files except [
  files.read,
  io.make_folders,
  io.lock,
  io.create_new,
  io.save,
  io.open_to_write,
  io.rename,
  io.remove,
  io.sync,
  io.sync_all,
  io.File.write_at,
  io.File.resize,
  io.File.sync,
  io.File.close,
]

claim never uses io.save except [workspace.Workspace.save]
claim never uses io.open_to_write except [Journal.open]
claim never uses Journal.open except [tally.Tally.open, trail.Trail.open]
claim never uses io.rename except [Journal.add_after]
claim never uses io.remove except [folder_files.remove_file]

// Apart from a new run's, a file's bytes change only through a Journal, which spares a hard link.
claim never uses io.File.write_at except [
  Journal.add_after,
  runs.Writer.add_all,
  runs.Writer.finish,
  runs.Run.store,
]

claim never uses io.File.resize except [Journal.trim_to]

// Counts the positions of a disk-stacking puzzle at each distance from its start. If it's stopped,
// run it again with the same folder to resume.
data Options {
  puzzle: cli.File,            // the puzzle's description
  folder: cli.File,            // where to keep the search's files
  memory: Text = "256M",       // how much memory to use, at least 8M
  save_every: Duration = 10s,  // how often to save progress
  route: Bool,                 // print a shortest route to the goal, or to the farthest position
}

Options is cli.Cli {
  puzzle as "PUZZLE",
  folder as "FOLDER",
  memory as "-m --memory SIZE",
  save_every as "--save-every TIME"
}

const search_failed: u8 = 1
const refused: u8 = 2

fn parse_memory(text: Str) -> Memory? { Memory.of(try settings.SizeBase.binary.parse_size(text)) }

fn stop(exit_code: u8, message: Str) -> u8 {
  io.report(exit_code, "census: {system.unquoted_line(message)}")
}

// Leaves off any `/` and `/.` at the end. A Path that ends with `/.` can't have a name added to it.
fn folder_path(written: system.Setting) -> Path {
  var parts = written.split_settings("/")
  while parts.size > 1 and parts[parts.size - 1].text() is "" | "." { parts.pop() }
  var path = parts[0]
  for part in parts[1..] { path = "{path}/{part}" }
  if path.text().is_empty() { "{written}/" } else { "{path}" }
}

// The puzzle doesn't fit in the limit. What it needs isn't known if its file was too long to read.
type TooLarge { megabytes: i128? = none }

// Also returns the least limit for the puzzle.
fn read_puzzle(path: Path, memory: Memory) -> (Puzzle, Memory) {
  // It reads no more than fits, and builds the puzzle only if that fits too.
  claim before io.read_text(_, max_bytes) { footprint.max_file_bytes(memory) returned max_bytes }
  claim before puzzle_file.parse(text) {
    any puzzle_file.measure(measured) returned size { measured == text and size.need() <= memory }
  }

  claim if succeeds {
    result.1 <= memory and any puzzle_file.measure(_) returned size { size.need() == result.1 }
  }

  longest = footprint.max_file_bytes(memory)
  text = io.read_text(path, longest) catch io.Error { reason: :too_large, .. } { fail TooLarge {} }
  need = puzzle_file.measure(text).need()
  if need > memory { fail TooLarge { megabytes: (need - 1) / (1 << 20) + 1 } }
  (puzzle_file.parse(text), Memory(Int(need)))
}

fn main() -> u8 {
  // Nothing happens to the folder unless the puzzle fits, and the plan leaves room for it.
  claim before census.take_census(_, _, planned, _, _) {
    any parse_memory(_) returned some(limit) {
      any read_puzzle(_, given) returned found {
        given == limit and Plan.new(limit, found.1, _) returned planned
      }
    }
  }

  options = cli.read<Options>("census") catch e { return cli.report(e) }
  memory = parse_memory(options.memory)
    else return stop(refused, "--memory takes a size of at least 8M, such as 64M or 2G")

  name = options.puzzle.text()
  (puzzle, need) = read_puzzle(options.puzzle.path(), memory) catch failure {
    return stop(refused, match failure {
      io.Error(e) => e.unquoted()
      TooLarge(large) => {
        least = if large.megabytes is some(size) { ", of at least {size}M" } else { "" }
        "{name}: the puzzle needs a larger --memory{least}"
      }
      Mistake(mistake) => {
        line = if mistake.line_number is some(number) { ":{number}" } else { "" }
        "{name}{line}: {mistake.message}"
      }
    })
  }

  folder = options.folder.text()
  plan = Plan.new(memory, need, cores.count())
  cores.at_most(plan.workers)
  census.take_census(
    puzzle,
    folder_path(options.folder.setting()),
    plan,
    options.save_every,
    options.route,
  ) catch failure {
    return match failure {
      TooWide(wide) => stop(refused, "a position would take {wide.bits} bits, and a word has 64")
      WrongFolder(wrong) => stop(refused, "{folder} {wrong.reason}")
      Damaged(file) => stop(search_failed, "{folder}/{file.name} is damaged")
      io.Error(e) => stop(search_failed, e.unquoted())
    }
  }

  0
}
