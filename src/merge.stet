// Merges runs, and leaves out duplicates and the words of other runs.
//
// It goes a Window at a time: the sources set their bits, the excluded runs clear theirs, and the
// rest is written. Words aren't compared with each other, so more sources cost little more.
import ./page
import ./run_cursor { Cursor }
import ./runs { Run, Writer }
import ./spans { Span }
import ./window { Window }

// A source that has words left, and the next of them.
type Waiting { head: u64, source: Size }

fn is_earlier(a: Waiting, b: Waiting) -> Bool { a.head < b.head }

// Writes each word of `span` that's in some source and in no excluded run. The runs' read buffers
// share `buffer_bytes`, but each gets at least a page.
pub fn merge(
  folder: Path,
  sources: [Run],
  excluded: [read Run],
  span: Span,
  buffer_bytes: Size,
  edit writer: Writer,
) {
  if sources.is_empty() { return }
  pages = (buffer_bytes / page.size / (sources.size + excluded.size)).clamp(1, run_cursor.max_pages)
  var adders = sources.map(run => Cursor.new(folder, run, span.first, pages))
  var queue = Heap<Waiting>()
  for source, cursor in adders { enqueue(edit queue, source, cursor, span) }

  lowest = queue.peek()?.head else return
  var removers = excluded.map(run => Cursor.new(folder, run, lowest, pages))
  var bitmap = Window.new()
  while queue.peek()?.head is some(first) {
    last = min(window.last_word(first), span.last)
    while queue.peek() is some(waiting) and waiting.head <= last {
      source = waiting.source
      queue.pop(is_earlier)
      adders[source].visit_through(last, word => bitmap.add(word))
      enqueue(edit queue, source, adders[source], span)
    }

    for edit cursor in removers { remove_words(edit bitmap, edit cursor, first, last) }
    bitmap.drain(window.first_word(first), word => writer.add(word))
  }
}

fn enqueue(edit queue: Heap<Waiting>, source: Size, cursor: Cursor, span: Span) {
  if cursor.head() is some(head) and head <= span.last {
    queue.push(Waiting { head, source }, is_earlier)
  }
}

// Removes the cursor's words from `first` through `last`. It skips the pages that can't hold a
// member, since a run of old layers may be millions of times larger than the new one.
fn remove_words(edit bitmap: Window, edit cursor: Cursor, first: u64, last: u64) {
  while cursor.head() is some(head) and head <= last {
    member = bitmap.first_from(max(head, first)) else return
    cursor.skip_to(member)
    cursor.visit_page(last, word => bitmap.remove(word))
  }
}
