// Plans far smaller than any memory limit gives, so that a small puzzle takes a large one's paths.
import ./plan { Plan }

type BatchWords = Int where 1 <= it <= 400
type MaxRuns = Int where 2 <= it <= 5

pub data TinyPlan {
  batch_words: BatchWords,
  max_runs: MaxRuns,
  holds_runs: Bool,
  is_parallel: Bool = false,
}

pub fn TinyPlan.plan(self) -> Plan {
  Plan {
    workers: if @is_parallel { 2 } else { 1 },
    min_part_words: 1,
    batch_words: @batch_words,
    buffer_bytes: 0,
    max_runs: @max_runs,
    max_held_bytes: if @holds_runs { 1024 } else { 0 },
  }
}
