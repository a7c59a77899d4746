// Merges runs, and leaves out duplicates and the positions of other runs.
//
// It goes a window at a time: the sources set their bits, the excluded runs clear theirs, and the
// rest is written. Cells aren't compared with each other, so more sources cost little more.
import ./layout { OffsetMask }
import ./page
import ./run_cursor { BufferPages, Cursor }
import ./runs { Run, Writer }
import ./spans { Span }
import ./window_set { WindowSet }

// A source that has cells left, and the key of the next.
type Waiting { head: u64, source: Size }

fn is_earlier(a: Waiting, b: Waiting) -> Bool { a.head < b.head }

// Reads one span of several runs at once.
pub type Sources { cursors: List<Cursor>, queue: Heap<Waiting>, last: u64 }

pub fn Sources.new(folder: Path, runs: [Run], span: Span, pages: BufferPages) -> Sources {
  from runs

  cursors = runs.map(run => Cursor.new(folder, run, span.first, pages))
  var sources = Sources { cursors, queue: Heap(), last: span.last }
  for source in 0..runs.size { sources.enqueue(source) }
  sources
}

// Returns the smallest key that's left.
pub fn Sources.head(self) -> u64? { @queue.peek()?.head }

// Adds the cells through the key `last`, which have to be in one window.
pub fn Sources.add_to(edit self, edit set: WindowSet, last: u64) {
  while @queue.peek() is some(waiting) and waiting.head <= last {
    source = waiting.source
    @queue.pop(is_earlier)
    @cursors[source].visit_through(last, cell => set.add(cell))
    @enqueue(source)
  }
}

fn Sources.enqueue(edit self, source: Size) {
  if @cursors[source].head() is some(head) and head <= @last {
    @queue.push(Waiting { head, source }, is_earlier)
  }
}

// The read buffers of a merge's runs share `buffer_bytes`, but each gets at least a page.
pub fn buffer_pages(buffer_bytes: Size, runs: Size) -> BufferPages {
  (buffer_bytes / page.size / max(runs, 1)).clamp(1, run_cursor.max_pages)
}

// Writes each position of `span` that's in some run. The span has to be of whole windows.
pub fn merge(
  folder: Path,
  runs: [Run],
  span: Span,
  offset_mask: OffsetMask,
  buffer_bytes: Size,
  edit writer: Writer,
) {
  claim writer.max_held_bytes == old writer.max_held_bytes

  var sources = Sources.new(folder, runs, span, buffer_pages(buffer_bytes, runs.size))
  var set = WindowSet.new(offset_mask), cells = set.room_to_drain()
  while sources.head() is some(head) {
    sources.add_to(edit set, offset_mask.last_key(head))
    count = set.drain(offset_mask.first_key(head), edit cells)
    writer.add_all(cells[..count])
  }
}

// Removes the cursor's positions from the window that starts at `first`. It skips the pages that
// can't hold a member, since a run of old layers may be millions of times larger than the new one.
pub fn subtract(edit set: WindowSet, edit cursor: Cursor, first: u64) {
  last = set.offset_mask.last_key(first)
  while cursor.head() is some(head) and head <= last {
    member = set.first_from(max(head, first)) else return
    cursor.skip_to(member)
    cursor.visit_page(last, cell => set.remove(cell))
  }
}
