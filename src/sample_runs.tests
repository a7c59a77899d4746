// Helpers for the tests that read runs.
import random
import ./layout { Cell }
import ./run_cursor { Cursor }
import ./runs { Run, Writer }

// Returns ascending cells in clusters, with differences of every size.
pub fn clustered_cells(seed: u64, max_count: Int) -> List<Cell> {
  var rng = random.new(seed), cells = List<Cell>()
  for _ in 0..rng.below(max_count + 1) {
    // The bits that vary are few enough for two samples to share some positions.
    key = rng.next() & if rng.below(2) == 0 { 0x8000_0000_0000_3087 } else { 0xff00_0000_0000_0801 }
    members = u64(1) << (21 * rng.below(4))
    cells.push(Cell { key: if rng.below(8) == 0 { ~key } else { key }, members })
  }

  joined(cells)
}

// The plain version of a sort or a merge, which returns one cell for each key, in order.
pub fn joined(cells: [Cell]) -> List<Cell> { difference(cells, []) }

pub fn difference(cells: [Cell], removed: [Cell]) -> List<Cell> {
  var by_key = Map<u64, u64>()
  for cell in cells { by_key.get_or_insert(cell.key, 0) |= cell.members }
  for cell in removed { by_key.get_or_insert(cell.key, 0) &= ~cell.members }
  by_key.retain((_, members) => members != 0)
  by_key.map((key, members) => Cell { key, members }).sorted_by(cell => cell.key)
}

// Gives each key some members of its own.
pub fn with_members(keys: [u64]) -> List<Cell> { keys.map(key => Cell { key, members: ~key | 1 }) }

// Every other piece is held in memory.
pub fn run_of(label: Str, cells: [Cell], piece_size: Int) -> Run {
  var run = Run {}
  for i, piece in cells.chunks(piece_size).list() {
    var writer = Writer.new(".", "{label}-{i}", 8, i % 2 * (1 << 20))
    writer.add_all(piece)
    run.pieces.append(writer.finish().pieces)
  }

  run
}

pub fn cells_in(folder: Path, run: Run) -> List<Cell> {
  var cursor = Cursor.new(folder, run, 0, 2), cells = List<Cell>()
  cursor.visit_through(u64.max_value(), cell => cells.push(cell))
  cells
}
