import system { FakeDisk }
import ./folder_files { path_in }
import ./layout { Shape }
import ./puzzle_file
import ./rules { Rules }
import ./sample_runs { clustered_cells, with_members }

with Fs, Disk, FileInfo, FileControl = FakeDisk.new()

// Its cells have 4, 16 or 64 positions.
fn layout_of(cell_disks: Size) -> Layout {
  rules = Rules.new(puzzle_file.parse("pegs A B C D\ndisks 3"))
  Layout.new(rules, Shape { cell_disks, window_disks: 3 })
}

fn extended(layout: Layout, mark: Mark, layers: [List<Cell>]) -> Mark {
  var trail = Trail.open(".", layout, mark)
  for layer in layers {
    trail.begin_layer()
    for cells in layer.chunks(1000) { trail.add_all(cells) }
  }

  trail.flush()
}

fn layers_at(layout: Layout, end: Mark) -> List<List<Cell>> {
  var mark = end, all = List<Cell>()
  while mark.size > 0 {
    all = read_back(io.open(path_in(".", trail_name)), layout, edit mark) + all
  }

  all.split_where(cell => cell.members == 0).map(layer => copy layer).split_off(1)
}

test "layers of any size read back, with their cells in any order" (seed: u64) {
  layout = layout_of(each(1, 2, 3))
  mask = layout.possible[0]
  layers = [clustered_cells(seed, 50), with_members(List.filled_by(5000, i => seed *% u64(i)))]
    .flat_map(cells => [cells, cells.reversed(), copy cells.first_items(1)])
    .map(cells => cells.map(cell => Cell { key: cell.key, members: (cell.members | 1) & mask }))
  expect layers_at(layout, extended(layout, Mark {}, layers)) == layers
}

test "layers after the mark are replaced" {
  layout = layout_of(3)
  (first, lost, second) = (with_members([7]), with_members([1, 2, 3]), with_members([9]))
  mark = extended(layout, Mark {}, [first])
  _ = extended(layout, mark, [lost])
  end = extended(layout, mark, [second])
  expect layers_at(layout, end) == [first, second]
  expect io.read(path_in(".", trail_name)).size == end.size
}

test "another trail's file is refused, and left as it is" {
  layout = layout_of(3)
  mark = extended(layout, Mark {}, [with_members([7])])
  folder_files.remove_file(".", trail_name)
  _ = extended(layout, Mark {}, [with_members([6, 8])])
  other = io.read(path_in(".", trail_name))
  expect Trail.open(".", layout, mark) fails Damaged { name: "older-0.census" }
  expect io.read(path_in(".", trail_name)) == other
}

test "an empty trail has no file" {
  expect extended(layout_of(3), Mark {}, []) == Mark {} and io.list_names(".").is_empty()
}
