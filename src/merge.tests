import system { FakeDisk }
import ./sample_runs { clustered_words, run_of, words_in }

with Fs, Disk, FileInfo, FileControl = FakeDisk.new()

type Seeds = List<u64> where it.size <= 4

fn merged(sources: [List<u64>], excluded: [List<u64>], span: Span) -> List<u64> {
  source_runs = List.filled_by(sources.size, i => run_of("source{i}", sources[i], 400))
  excluded_runs = List.filled_by(excluded.size, i => run_of("excluded{i}", excluded[i], 400))
  var borrowed = List<read Run>(), writer = Writer.new(".", "out")
  for run in excluded_runs { borrowed.push(run) }
  merge(".", source_runs, borrowed, span, 8 * page.size, edit writer)
  words_in(".", writer.finish(0))
}

test "it agrees with a Set" (source_seeds: Seeds, excluded_seeds: Seeds, ends: (u64, u64)?) {
  sources = source_seeds.map(seed => clustered_words(seed, 1500))
  excluded = excluded_seeds.map(seed => clustered_words(~seed, 1500))
  span = if ends is some((a, b)) { Span { first: min(a, b), last: max(a, b) } } else { Span {} }
  expected = Set.of(sources.flatten()).difference(Set.of(excluded.flatten())).keys().sorted()
  expect merged(sources, excluded, span) == expected.filter(word => span.first <= word <= span.last)
}

test "a span may begin and end inside a window" {
  expect merged([[1, 2, 3, 5], [3, 4, 6]], [[0, 4]], Span { first: 2, last: 5 }) == [2, 3, 5]
}

test "the smallest and the largest word can be kept or left out" {
  ends: List<u64> = [0, u64.max_value()]
  (kept, left_out) = each((0, 1), (1, 0))
  expect merged([ends], [[ends[left_out]]], Span {}) == [ends[kept]]
}

test "a few words are checked against many pages of one window" {
  even = List.filled_by(20_000, i => u64(2 * i))
  expect merged([[0, 1, 9000, 9001, 39_998, 39_999]], [even], Span {}) == [1, 9001, 39_999]
}
