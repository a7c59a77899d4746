// Chooses how to search the next layers. That affects speed, and never the counts.
//
// A stretch or a trickle has to be set up, and can't tell beforehand whether that will repay it.
// So one that doesn't is put off, and meanwhile the layers go to the next method, or are searched
// one by one. *Work* is reckoned in the time that a trickle takes over one cell, about 50 ns. The
// rates were measured.
import ./plan { Plan }
import ./series { Effort, Method }

// A shorter series doesn't repay reading and writing its runs.
const min_layers = 16

// A method that keeps failing wastes about one part in this many of the work.
const patience = 8

// What a layer takes by itself. If every layer is kept, most cells need a page of the older runs.
const work_per_layer = 1000
const work_per_window = 10
const work_per_lookup = 20

const trickle_work_per_window = 5
const trickle_start_work_per_cell = 256

// A method isn't tried before this distance, nor until the search has done this much work in all.
type Turn { distance: Size = 0, work: Int = 0 }

pub type Pace {
  plan: Plan,
  can_repay_a_window: Bool,
  keeps_every_layer: Bool,
  work: Int = 0,
  turns: [Turn; 2] = [Turn {}; 2],  // for each Method
}

// `window_size` is how many positions a window can have.
pub fn Pace.new(plan: Plan, window_size: u64, keeps_every_layer: Bool) -> Pace {
  Pace { plan, can_repay_a_window: window_size >= 2 * plan.unpacking_work, keeps_every_layer }
}

pub fn Pace.may_try(self, method: Method, distance: Size) -> Bool {
  turn = @turns[Int(method)]
  distance >= turn.distance and @work >= turn.work and (method is :trickle or @can_repay_a_window)
}

// Returns how many cells a trickle may go through before a stretch gets another try. `width` is how
// many its frontier has. Each is allowed more than the last, so it seldom has to start again.
pub fn Pace.trickle_length(self, width: Int) -> Int {
  if not @can_repay_a_window { return Int.max_value() }
  owed = @turns[Int(Method.stretch)].work - @work
  max(max(owed, @work / 4), trickle_start_work_per_cell * width)
}

// Takes what a method did on its way to `distance`. The frontier changes slowly, so one that
// stopped short would do so again in the next few layers, and each try throws away the frontier's
// survey.
pub fn Pace.note(edit self, method: Method, effort: Effort, distance: Size) {
  @work += effort.cells
  @turns[Int(method)] = Turn {
    distance: distance + if effort.layers < min_layers { @plan.layers_before_retry } else { 0 },
    work: @work + patience * effort.waste,
  }
}

// Takes the size of a layer that's searched by itself.
pub fn Pace.note_layer(edit self, cells: Int) { @work += work_per_layer + cells }

// Returns how much less work a layer takes in a trickle, which has one core, than by itself.
pub inline fn Pace.trickle_saving(self, cells: Int, windows: Int) -> Int {
  var by_itself = work_per_window * windows
  if @keeps_every_layer { by_itself += work_per_lookup * cells }
  if cells > @plan.min_part_cells { by_itself /= min(@plan.parts(cells), @plan.workers) }
  work_per_layer + by_itself - (cells + trickle_work_per_window * windows)
}
