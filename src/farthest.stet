// Chooses which position of the last layer to show.
import ./move_table { MoveTable }
import ./run_cursor { Cursor }
import ./runs { Run }

// Returns the smallest word that a position of the layer packs into by covers. That depends on
// nothing but the puzzle.
pub fn choose(folder: Path, table: MoveTable, layer: Run) -> u64 {
  layout = table.layout
  packing = table.rules.packing
  window_fields = packing.fields_of_smallest(layout.shape.window_disks)
  cell_fields = packing.fields_of_smallest(layout.shape.cell_disks)
  var best = u64.max_value(), cursor = Cursor.new(folder, layer, 0, 1)
  while cursor.head() is some(head) {
    // A disk's cover doesn't depend on the smaller disks, so one position can rule out its window
    // or its cell.
    var may_be_here = true
    cursor.visit_through(layout.last_key(head), cell => {
      if not may_be_here { return }
      sample = by_covers(table, layout.word(cell.key, cell.members.trailing_zeros()))
      may_be_here = sample & ~window_fields <= best
      if sample & ~cell_fields <= best {
        layout.each_word(cell, word => { best = min(best, by_covers(table, word)) })
      }
    })
  }

  best
}

// Of all the positions that this one stands for, it packs the smallest.
fn by_covers(table: MoveTable, word: u64) -> u64 {
  rules = table.rules
  ordered = table.symmetry.put_in_order(rules, word, rules.all, _ => {})
  rules.packing.pack_covers(rules.packing.unpack(ordered))
}
