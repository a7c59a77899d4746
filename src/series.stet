// A series is many thin layers that are searched in one go, with runs written only at its end. A
// stretch and a trickle are the two kinds, and this is what they share.
import io
import ./bitmaps { Bitmap }
import ./folder_files { Damaged, WrongFolder, layer_label, series_label }
import ./layout { Cell }
import ./lookout { Lookout }
import ./runs { Run, Writer }
import ./storage { Storage }

// Reading the clock takes as long as a few cells do, so it's read once for this many.
pub const cells_per_clock_reading = 1024

// The ways to search many layers at once, with the faster first.
pub type Method = stretch | trickle

// A method gives up if it runs out of memory, or finds that it's the slower way.
pub type Ending = gave_up | paused | last_layer

// How far a method got, and how much more work it did than another would have.
pub data Effort { layers: Size = 0, cells: Size = 0, waste: Int = 0 }

pub trait Series {
  // Moves on by as many layers as it can, and reports the count of each one that it leaves or ends
  // at. `first_distance` is that of the frontier that it started from.
  run<E>(
    edit self,
    first_distance: Size,
    edit lookout: Lookout,
    is_due: fn() -> Bool,
    report: fn([u64]) fails E,
  ) -> Ending fails E | io.Error | Damaged | WrongFolder

  effort(self) -> Effort

  // Returns the frontier's cells in ascending order. It can't run after that.
  take_frontier(edit self) -> List<Cell>

  // Writes the layers before that frontier, which may come with some that are older still.
  write_earlier(self, frontier: [Cell], edit writer: Writer) fails io.Error

  // Returns its bitmaps, for the next series.
  into_bitmaps(take self) -> List<Bitmap>
}

// What a series leaves. It has no runs unless it has moved on by some layers.
pub data Outcome { ending: Ending, effort: Effort, frontier: Run = Run {}, earlier: Run = Run {} }

// Runs a series that has just started, and writes its runs. It leaves its bitmaps in `spare`.
pub fn run_to_end<S: Series, E>(
  take series: S,
  first_distance: Size,
  storage: Storage,
  edit spare: List<Bitmap>,
  edit lookout: Lookout,
  is_due: fn() -> Bool,
  report: fn([u64]) fails E,
) -> Outcome {
  ending = series.run(first_distance, edit lookout, is_due, report)
  outcome = write_runs(edit series, first_distance, ending, storage)
  spare = series.into_bitmaps()
  outcome
}

fn write_runs(
  edit series: any Series,
  first_distance: Size,
  ending: Ending,
  storage: Storage,
) -> Outcome {
  effort = series.effort()
  if effort.layers == 0 { return Outcome { ending, effort } }
  distance = first_distance + effort.layers
  cells = series.take_frontier()
  var frontier = storage.writer(layer_label(distance, 0), storage.plan.small_run_bytes)
  frontier.add_all(cells)

  // Once no move leads anywhere new, the earlier layers aren't needed.
  var earlier = storage.writer(series_label(distance - 1), storage.plan.small_run_bytes)
  if ending is not :last_layer { series.write_earlier(cells, edit earlier) }
  Outcome { ending, effort, frontier: frontier.finish(), earlier: earlier.finish() }
}
