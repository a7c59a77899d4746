import system { FakeDisk }
import ./model
import ./puzzle { Position }
import ./rules { Rules }
import ./runs { Piece }
import ./sample_plans { TinyPlan }

with Fs, Disk, FileInfo, FileControl = FakeDisk.new()

// Writes positions as the first version did, but with only two words to a page.
fn old_run(rules: Rules, positions: [Position]) -> Run {
  words = positions.map(position => rules.packing.pack_covers(position)).sorted()
  var pages = List<u8>()
  for pair in words.chunks(2) {
    pages.put_le32(0)
    pages.put_le64(pair[0])
    pages.put_le64(pair[pair.size - 1])
    var difference = pair[pair.size - 1] - pair[0]
    while difference > 0 {
      pages.push(u8(difference % 128) | if difference >= 128 { 0x80 } else { 0 })
      difference /= 128
    }

    pages.grow_to(pages.size.round_up(page.size), 0)
  }

  (first, last) = (words[0], words[words.size - 1])
  page_count = pages.size / page.size
  Run { pieces: [Piece { name: "old", count: words.size, first, last, page_count, held: pages }] }
}

test "a search goes on from any layer of the first version" (seed: u64, tiny: TinyPlan, at: u8) {
  puzzle = model.random_puzzle(seed)
  rules = Rules.new(puzzle)
  expected = model.layers(puzzle)
  distance = Int(at) % expected.size
  var saved = Layers { distance, frontier: old_run(rules, expected[distance]), older: [] }
  if distance > 0 {
    run = old_run(rules, expected[..distance].flatten())
    saved.older.push(OldLayers { run, newest: distance - 1 })
  }

  plan = tiny.plan()
  var going = search.Search.new(puzzle, rules, plan.shape, ".", plan)
  var layers = to_cells(".", going.table, plan, saved), counts = List<u64>()
  while going.advance(edit layers, () => false, more => counts.extend(more)) {
    expect layers.distance < expected.size
  }

  expect counts == expected[distance..].map(positions => u64(positions.size))
}
