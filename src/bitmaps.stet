// The blocks of memory that stretches and trickles work in. Each hands its own on to the next,
// since if they were freed, the allocator would keep many of them beside the new ones.
import ./layout { max_window_cells }

// It has a word for each cell of a window, and so a bit for each position.
pub type Bitmap = Box<[u64; max_window_cells]>

pub const bytes_per_bitmap = 8 * max_window_cells

pub fn empty() -> Bitmap { Box.of([u64(0); max_window_cells]) }

// Returns an empty bitmap, which is only a new one if there's no spare.
pub fn recycle(take spare: Bitmap?) -> Bitmap {
  var bitmap = spare else return empty()
  bitmap[..].fill(0)
  bitmap
}
