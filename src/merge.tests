import system { FakeDisk }
import ./layout { Cell }
import ./sample_runs { cells_in, clustered_cells, difference, joined, run_of, with_members }

with Fs, Disk, FileInfo, FileControl = FakeDisk.new()

type Seeds = List<u64> where it.size <= 4
type OffsetBits = Int where 0 <= it <= 12

fn runs_of(label: Str, lists: [List<Cell>]) -> List<Run> {
  List.filled_by(lists.size, i => run_of("{label}-{i}", lists[i], 400))
}

test "a merge agrees with a Map" (seeds: Seeds, ends: (u64, u64)?, offset_bits: OffsetBits) {
  mask = (u64(1) << offset_bits) - 1
  sources = seeds.map(seed => clustered_cells(seed, 1500))
  (a, b) = ends else (0, u64.max_value())
  span = Span { first: min(a, b) & ~mask, last: max(a, b) | mask }
  var writer = Writer.new(".", "older-0-0", 8, 0)
  merge(".", runs_of("exits", sources), span, mask, 8 * page.size, edit writer)
  expect cells_in(".", writer.finish())
    == joined(sources.flatten()).filter(cell => span.first <= cell.key <= span.last)
}

fn subtracted(sources: [List<Cell>], excluded: [List<Cell>], mask: OffsetMask) -> List<Cell> {
  source_runs = runs_of("exits", sources)
  excluded_runs = runs_of("layer", excluded)
  var adders = Sources.new(".", source_runs, Span {}, 2)
  var removers = excluded_runs.map(run => Cursor.new(".", run, 0, 2))
  var set = WindowSet.new(mask), room = set.room_to_drain(), cells = List<Cell>()
  while adders.head() is some(head) {
    adders.add_to(edit set, mask.last_key(head))
    for edit cursor in removers { subtract(edit set, edit cursor, mask.first_key(head)) }
    count = set.drain(mask.first_key(head), edit room)
    cells.extend(room[..count])
  }

  cells
}

test "subtracting runs agrees with a Map" (
  source_seeds: Seeds,
  excluded_seeds: Seeds,
  offset_bits: OffsetBits,
) {
  sources = source_seeds.map(seed => clustered_cells(seed, 1500))
  excluded = excluded_seeds.map(seed => clustered_cells(~seed, 1500))
  expect subtracted(sources, excluded, (u64(1) << offset_bits) - 1)
    == difference(sources.flatten(), excluded.flatten())
}

test "the smallest and the largest key can be kept or left out" {
  ends = with_members([0, u64.max_value()])
  (kept, left_out) = each((0, 1), (1, 0))
  expect subtracted([ends], [[ends[left_out]]], 4095) == [ends[kept]]
}

test "a few cells are checked against many pages of one window" {
  even = with_members(List.filled_by(2000, i => u64(2 * i)))
  expect subtracted([with_members([0, 1, 900, 901, 3998, 3999])], [even], 4095)
    == with_members([1, 901, 3999])
}
