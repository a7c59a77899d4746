// Divides the work on a run among the cores. Each takes the cells of one span, so they share
// nothing that changes, and the pieces that they write are in order as they stand.
import cores
import ./page
import ./runs { Run }

// The keys from `first` through `last`.
pub data Span { first: u64 = 0, last: u64 = u64.max_value() }

pub inline fn Span.has(self, key: u64) -> Bool { @first <= key <= @last }

// Returns at most `parts` ascending spans that have every possible key between them, and about
// equal shares of the run's pages. No window is divided.
pub fn split(folder: Path, run: Run, parts: Int, offset_mask: u64) -> List<Span> {
  require parts >= 1

  claim if succeeds {
    1 <= result.size <= parts and result[result.size - 1].last == u64.max_value()
  }

  claim if succeeds { are_consecutive(result, offset_mask) }

  page_count = run.pieces.sum(piece => piece.page_count)
  span_count = min(parts, page_count)
  var spans = List<Span>(), first: u64 = 0
  for part in 1..span_count {
    // The next span begins a window, just after the last span.
    invariant first & offset_mask == 0
      and first == if spans.last() is some(span) { span.last + 1 } else { 0 }

    next = first_key_of_page(folder, run, part * page_count / span_count) & ~offset_mask
    if next <= first { continue }
    spans.push(Span { first, last: next - 1 })
    first = next
  }

  spans.push(Span { first })
  spans
}

// Whether the spans start from 0, and each begins with a window just after the one before it.
spec fn are_consecutive(spans: [Span], offset_mask: u64) -> Bool {
  every i, span in spans {
    span.first <= span.last
      and span.first & offset_mask == 0
      and span.first == if i == 0 { 0 } else { spans[i - 1].last + 1 }
  }
}

fn first_key_of_page(folder: Path, run: Run, number: Int) -> u64 {
  var piece = 0, within = number, bytes = [u8(0); page.size]
  while within >= run.pieces[piece].page_count {
    within -= run.pieces[piece].page_count
    piece += 1
  }

  run.pieces[piece].open(folder).read(within, edit bytes)
  page.start(bytes).key
}

// Calls `work` with each span's number, and returns the results in order.
pub inline fn map<T: Copy + Owned, E: Copy>(
  spans: [Span],
  work: concurrent fn(Int) -> T fails E,
) -> List<T> {
  // Starting the cores would take far longer than a small layer does.
  if spans.size == 1 { return [work(0)] }
  cores.map(List.filled_by(spans.size, i => i), work)
}

// The spans from number `next` on, and what's left of some runs for them.
type Shares { spans: List<Span>, next: Size, runs: List<Run> }

fn Shares.take_next(edit self) -> (Size, List<Run>)? {
  last = (try @spans.get(@next)).last
  var share = List<Run>()
  for edit run in @runs { share.push(run.take_through(last)) }
  @next += 1
  (@next - 1, share)
}

// The same as `map`, but each call also gets the pieces of `runs` that its span needs. They're
// freed as it ends, so the next can reuse their memory.
pub inline fn map_using_up<T: Copy + Owned, E: Copy>(
  spans: [Span],
  take runs: List<Run>,
  work: concurrent fn(Int, [Run]) -> T fails E,
) -> List<T> {
  if spans.size == 1 { return [work(0, runs)] }
  (results, _) = cores.fold_stream(
    Shares { spans, next: 0, runs },
    (edit shares) => shares.take_next(),
    :in_order,
    List<T>(),
    (take share) => work(share.0, share.1),
    (edit results, take result) => results.push(result),
  )

  results
}
