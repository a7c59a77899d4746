// Takes a census from start to finish.
import io
import ./packing { Packing }
import ./plan { Plan }
import ./puzzle { Puzzle }
import ./report { Report }
import ./search { Search }

pub fn take_census(puzzle: Puzzle, folder: Path, plan: Plan) {
  packing = Packing.new(puzzle)
  search = Search.new(puzzle, packing, folder, plan)
  io.make_folders(folder)

  var report = Report.new(), layers = search.first_layer()
  loop {
    report.add_layer(layers.frontier.count())
    before = layers.file_names()
    is_last = not search.advance(edit layers)
    for name in before {
      if is_last or not layers.file_names().has(name) {
        io.remove("{folder}/{name}", durable: false)
      }
    }

    if is_last { break }
  }

  report.finish(puzzle, packing.unpack(layers.sample()))
}
