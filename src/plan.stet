// Divides the memory limit among the cores, and among each one's buffers. A plan affects speed, and
// never the counts.
import ./layout { Shape }

// What one worker needs, for a puzzle of ordinary size.
pub const min_memory = 8 << 20

pub type Memory = Int where it >= min_memory

// What the process needs whatever the plan. The table of moves takes up to a megabyte. The rest was
// measured: the program, and what the allocator holds on to.
pub const process_bytes = 4 << 20

// What each worker needs too, for its thread, its windows, its writers and a page of each old run.
const worker_bytes = 2 << 20

// What each worker after the first adds, since each core keeps a heap of its own. This was measured
// too. It matters most when a worker has little more than `min_memory`.
const sharing_bytes = 5 << 19

// A batch and the radix sort's spare each take 16 bytes for a cell.
const bytes_per_batch_cell = 32

// A larger batch falls out of the cache, and takes longer to sort than it saves in merging.
const max_batch_cells = 1 << 16

const min_buffer_bytes_per_run = 4 << 10
const max_buffer_bytes = 8 << 20

// Merges use buffers of different sizes, and the allocator keeps freed ones of each size for a
// time.
const buffer_overhead = 3

// Runs this large take so long to work on that their files add little.
const max_held_bytes = 1 << 30

// With several parts each, the workers finish at about the same time.
const parts_per_worker = 4

// The sizes of the batch and the buffers are for each worker.
pub data Plan {
  workers: Size,
  batch_cells: Size,
  buffer_bytes: Size,                 // for reading the runs of one merge
  max_runs: Size,                     // how many batches one merge may take
  held_bytes: Size,                   // for runs that have no file, and for a Series
  overshoot_cells: Size = 4096,       // how far the last window's exits may go past a batch's size
  small_run_bytes: Size = 16 << 10,   // a run this small is always held, even in a checkpoint
  min_part_cells: Size = 1 << 11,     // a smaller job isn't worth another core
  min_shard_cells: Size = 200,        // the same in a Stretch, where the cores start sooner
  layers_before_series: Size = 200,   // with fewer layers, opening their runs takes no time
  layers_before_retry: Size = 200,    // how long to wait after a series that was too short
  max_trickle_cells: Size = 1 << 16,  // a wider layer is worth sharing among the cores
  unpacking_work: Size = 128,         // what it takes to unpack a window, as pace.stet reckons work
  shape: Shape = layout.any_shape,    // the most disks for a new census to put in a window
} where workers >= 1, batch_cells >= 1, max_runs >= 2, min_part_cells >= 1

// `need` is the least limit for the puzzle. What that has above `min_memory` is set aside for each
// worker, since each has its own lists for every link.
pub fn Plan.new(memory: Memory, need: Memory, cores: Int) -> Plan {
  require need <= memory, cores >= 1

  claim result.workers <= cores
  claim process_bytes
      + (result.workers - 1) * sharing_bytes
      + result.held_bytes
      + result.workers * (
        need - min_memory + worker_bytes + bytes_per_batch_cell * result.batch_cells
          + buffer_overhead * result.buffer_bytes
      )
    <= memory

  workers = min(cores, memory / need)
  available = (memory - process_bytes - (workers - 1) * sharing_bytes) / workers
    - worker_bytes
    - (need - min_memory)
  buffer_bytes = min(available / 32, max_buffer_bytes)
  Plan {
    workers,
    batch_cells: min(available / 4 / bytes_per_batch_cell, max_batch_cells),
    buffer_bytes,
    max_runs: buffer_bytes / min_buffer_bytes_per_run,
    held_bytes: min(available / 8 * 5 * workers, max_held_bytes),
  }
}

// Returns how many parts to divide a job of this many cells into.
pub fn Plan.parts(self, cells: Int) -> Int {
  claim 1 <= result <= @max_runs

  if @workers == 1 { return 1 }
  (cells / @min_part_cells).clamp(1, min(parts_per_worker * @workers, @max_runs))
}

// Returns how much memory the runs may hold. Once there may be a series, the two have separate
// shares, since the allocator is slow to give one of them what the other has freed.
pub fn Plan.run_bytes(self, distance: Size) -> Int {
  claim 0 <= result <= @held_bytes
  claim if distance >= @layers_before_series { result + @series_bytes() <= @held_bytes }

  if distance < @layers_before_series { @held_bytes } else { @held_bytes - @series_bytes() }
}

// Returns the share of a stretch or a trickle. Only one of them runs at a time.
pub fn Plan.series_bytes(self) -> Size { @held_bytes / 8 * 7 }

// Returns how much of a new run each of its parts may hold in memory, when there's `room` for it.
pub fn Plan.allowance(self, room: Int, parts: Int) -> Size {
  require parts >= 1

  claim parts * result <= max(room, @small_run_bytes)

  max(room, @small_run_bytes) / parts
}
