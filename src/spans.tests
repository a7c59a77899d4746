import system { FakeDisk }
import ./sample_runs { cells_in, clustered_cells, run_of, with_members }

with Fs, Disk, FileInfo, FileControl = FakeDisk.new()

type Parts = Int where 1 <= it <= 20

test "the spans have every key, and have it once" (seed: u64, parts: Parts) {
  mask: u64 = each(0, 4095)
  spans = split(".", run_of("layer", clustered_cells(seed, 3000), 300), parts, mask)
  expect spans.size <= parts
    and spans.all(span => span.first <= span.last and span.first & mask == 0)
  expect spans[0].first == 0 and spans[spans.size - 1].last == u64.max_value()
  for i in 1..spans.size { expect spans[i].first == spans[i - 1].last + 1 }
}

test "the spans have about equal shares of a run" {
  spans =
    split(".", run_of("layer", with_members(List.filled_by(40_000, i => u64(i))), 9000), 4, 63)
  expect spans.size == 4 and spans[..3].all(span => 8000 < span.last - span.first < 12_000)
}

test "each span's share of a run has all of its cells" (seed: u64, parts: Parts) {
  cells = clustered_cells(seed, 3000)
  run = run_of("layer", cells, 40)
  spans = split(".", run, parts, 63)
  found = map_using_up(spans, [run], (part, share) => {
    cells_in(".", share[0]).filter(cell => spans[part].first <= cell.key <= spans[part].last)
  })

  expect found.flatten() == cells
}
