import system { FakeDisk }
import ./sample_runs { clustered_words, run_of }

with Fs, Disk, FileInfo, FileControl = FakeDisk.new()

type Parts = Int where 1 <= it <= 20

test "the spans have every word, and have it once" (seed: u64, parts: Parts) {
  spans = split(".", run_of("a", clustered_words(seed, 3000), 300), parts)
  expect spans.size <= parts and spans.all(span => span.first <= span.last)
  expect spans[0].first == 0 and spans[spans.size - 1].last == u64.max_value()
  for i in 1..spans.size { expect spans[i].first == spans[i - 1].last + 1 }
}

test "the spans have about equal shares of a run" {
  spans = split(".", run_of("a", List.filled_by(40_000, i => u64(i)), 9000), 4)
  expect spans.size == 4 and spans[..3].all(span => 8000 < span.last - span.first < 12_000)
}
