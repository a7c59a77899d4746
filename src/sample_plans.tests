// Plans far smaller than any memory limit gives, so that a small puzzle takes a large one's paths.
import ./plan { Plan }
import ./sample_puzzles { AnyShape }

type BatchCells = Int where 1 <= it <= 400
type MaxRuns = Int where 2 <= it <= 5

type FewLayers = Int where 0 <= it <= 5

// A stretch has room for a window in each 33 of these.
type Kilobytes = Int where 0 <= it <= 1000

// Which ways of searching many layers at once a plan allows.
pub type Methods = stretches | trickles | both

pub data TinyPlan {
  batch_cells: BatchCells,
  max_runs: MaxRuns,
  holds_runs: Bool,
  shape: AnyShape,
  held_kilobytes: Kilobytes = 0,
  layers_before_series: FewLayers = 0,
  is_parallel: Bool = false,
  methods: Methods = :stretches,
}

pub fn TinyPlan.plan(self) -> Plan {
  Plan {
    workers: if @is_parallel { 2 } else { 1 },
    min_part_cells: 1,
    batch_cells: @batch_cells,
    overshoot_cells: @batch_cells / 2,
    buffer_bytes: 0,
    max_runs: @max_runs,
    held_bytes: @held_kilobytes << 10,
    layers_before_series: @layers_before_series,
    layers_before_retry: @layers_before_series,
    min_shard_cells: 1,
    small_run_bytes: if @holds_runs { 1024 } else { 0 },
    max_trickle_cells: if @methods is :stretches { 0 } else { 1 << 16 },
    unpacking_work: if @methods is :trickles { 1 << 30 } else { 0 },
    shape: @shape.limit(),
  }
}
