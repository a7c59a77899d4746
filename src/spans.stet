// Divides the work on a run among the cores. Each takes the words of one span, so they share
// nothing that changes, and the pieces that they write are in order as they stand.
import cores
import ./page
import ./runs { Run }

// The words from `first` through `last`.
pub data Span { first: u64 = 0, last: u64 = u64.max_value() }

// Returns at most `parts` ascending spans that have every possible word between them, and about
// equal shares of the run's pages.
pub fn split(folder: Path, run: Run, parts: Int) -> List<Span> {
  require parts >= 1

  page_count = run.pieces.sum(piece => piece.page_count)
  span_count = min(parts, page_count)
  var spans = List<Span>(), first: u64 = 0
  for part in 1..span_count {
    next = first_word_of_page(folder, run, part * page_count / span_count)
    spans.push(Span { first, last: next - 1 })
    first = next
  }

  spans.push(Span { first })
  spans
}

fn first_word_of_page(folder: Path, run: Run, number: Int) -> u64 {
  var piece = 0, within = number, bytes = [u8(0); page.size]
  while within >= run.pieces[piece].page_count {
    within -= run.pieces[piece].page_count
    piece += 1
  }

  run.pieces[piece].open(folder).read(within, edit bytes)
  page.start(bytes).word
}

// Calls `work` with each span's number, and joins the results in order.
pub inline fn flat_map<T: Copy + Owned, E: Copy>(
  spans: [Span],
  work: concurrent fn(Int) -> List<T> fails E,
) -> List<T> {
  // Starting the cores would take far longer than a small layer does.
  if spans.size == 1 { return work(0) }
  cores.map(List.filled_by(spans.size, i => i), work).flatten()
}
