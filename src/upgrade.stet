// Converts the layers that the first version saved, which have a word for each position.
import ./batches { Pile }
import ./move_table { MoveTable }
import ./page
import ./plan { Plan }
import ./runs { Run }
import ./search { Layers, OldLayers }

// It leaves the old files, since the checkpoint still names them.
pub fn to_cells(folder: Path, table: MoveTable, plan: Plan, layers: Layers) -> Layers {
  Layers {
    ..layers,
    frontier: converted(folder, "converted-{layers.distance}", table, plan, layers.frontier),
    older: layers.older.map(older => {
      OldLayers {
        ..older,
        run: converted(folder, "converted-{older.newest}", table, plan, older.run),
      }
    }),
  }
}

fn converted(folder: Path, label: Str, table: MoveTable, plan: Plan, run: Run) -> Run {
  packing = table.rules.packing
  var pile = Pile.new(folder, label, plan, table.layout), bytes = [u8(0); page.size]
  for piece in run.pieces {
    reader = piece.open(folder)
    for number in 0..piece.page_count {
      reader.read(number, edit bytes)
      page.each_old_word(bytes, old_word => {
        // Without an overhang, there are no covers or heights.
        word = if packing.order_bits == 0 {
          old_word
        } else {
          packing.pack(packing.unpack_covers(old_word))
        }

        if table.is_leading(word) { pile.add(table.layout.cell_of(word)) }
      })
    }
  }

  pile.finish(1, plan.small_run_bytes).pop() else panic("no layer is empty")
}
