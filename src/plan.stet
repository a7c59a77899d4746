// Divides the memory limit among the search's buffers. A plan affects speed, and never the counts.

pub const min_memory = 1 << 20

pub type Memory = Int where it >= min_memory

// What a worker needs whatever the plan: its windows, writers and a page of each run of old layers.
const fixed_bytes = 384 << 10

// A batch and the radix sort's spare each take 8 bytes for a word.
const bytes_per_batch_word = 16

// A larger batch falls out of the cache, and takes longer to sort than it saves in merging.
const max_batch_words = 1 << 21

const min_buffer_bytes_per_run = 4 << 10
const max_buffer_bytes = 8 << 20

pub data Plan {
  batch_words: Size,
  buffer_bytes: Size,               // for reading the runs of one merge
  max_runs: Size,                   // how many batches one merge may take
  max_held_bytes: Size = 16 << 10,  // a run of up to this size has no file
} where max_runs >= 2

pub fn Plan.new(memory: Memory) -> Plan {
  available = memory - fixed_bytes
  buffer_bytes = min(available / 4, max_buffer_bytes)
  Plan {
    batch_words: min((available - buffer_bytes) / bytes_per_batch_word, max_batch_words),
    buffer_bytes,
    max_runs: buffer_bytes / min_buffer_bytes_per_run,
  }
}
