// census PUZZLE FOLDER [--memory SIZE] [--save-every TIME]
import cli
import cores
import io
import settings
import system
import ./census
import ./packing { TooWide }
import ./plan { Memory, Plan }
import ./puzzle_file { Mistake }
import ./runs { Damaged }
import ./tally
import ./workspace { WrongFolder }

// It overwrites only the checkpoint and the counts, and removes only runs. Any other file that it
// writes is one that it has just created. Each of those three functions says which path it uses.
claim never uses files except [
  files.read,
  io.make_folders,
  io.lock,
  io.create_new,
  io.save,
  io.open_to_write,
  io.remove,
  io.sync,
  io.sync_all,
  io.File.write_at,
  io.File.resize,
  io.File.sync,
  io.File.close,
]

claim never uses io.save except [workspace.Workspace.save]
claim never uses io.open_to_write except [tally.Tally.open]
claim never uses io.remove except [runs.remove_file]

// Counts the positions of a disk-stacking puzzle at each distance from its start. If it's stopped,
// run it again with the same folder to resume.
data Options {
  puzzle: cli.File,            // the puzzle's description
  folder: cli.File,            // where to keep the search's files
  memory: Text = "256M",       // how much memory to use, at least 8M
  save_every: Duration = 10s,  // how often to save progress
}

Options is cli.Cli {
  puzzle as "PUZZLE",
  folder as "FOLDER",
  memory as "-m --memory SIZE",
  save_every as "--save-every TIME"
}

const search_failed: u8 = 1
const refused: u8 = 2

fn parse_memory(text: Str) -> Memory? { Memory.of(try settings.SizeBase.binary.parse_size(text)) }

fn stop(exit_code: u8, message: Str) -> u8 {
  io.report(exit_code, "census: {system.unquoted_line(message)}")
}

fn main() -> u8 {
  options = cli.read<Options>("census") catch e { return cli.report(e) }
  memory = parse_memory(options.memory)
    else return stop(refused, "--memory takes a size of at least 8M, such as 64M or 2G")

  text = io.read_text(options.puzzle.path()) catch e { return stop(refused, e.unquoted()) }
  puzzle = puzzle_file.parse(text) catch Mistake { message, line_number } {
    line = if line_number is some(number) { ":{number}" } else { "" }
    return stop(refused, "{options.puzzle.text()}{line}: {message}")
  }

  folder = options.folder.text()
  plan = Plan.new(memory, cores.count())
  cores.at_most(plan.workers)
  census.take_census(puzzle, options.folder.path(), plan, options.save_every) catch failure {
    return match failure {
      TooWide(wide) => stop(refused, "a position would take {wide.bits} bits, and a word has 64")
      WrongFolder(wrong) => stop(refused, "{folder} {wrong.reason}")
      Damaged(file) => stop(search_failed, "{folder}/{file.name} is damaged")
      io.Error(e) => stop(search_failed, e.unquoted())
    }
  }

  0
}
