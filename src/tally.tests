import system { FakeDisk }

with Fs, Disk, FileInfo, FileControl = FakeDisk.new()

fn appended(mark: Mark, counts: [u64]) -> Mark {
  var tally = Tally.open(".", mark, _ => {})
  for some_counts in counts.chunks(100) { tally.add(some_counts) }
  tally.sync()
}

fn counts_at(mark: Mark) -> List<u64> {
  var counts = List<u64>()
  _ = Tally.open(".", mark, count => counts.push(count))
  counts
}

test "the counts read back, however many there are" {
  counts = List.filled_by(each(0, 3, 5000), i => u64(i).pow(5) * 5)
  expect counts_at(appended(Mark {}, counts)) == counts
}

test "counts after the mark are replaced" {
  mark = appended(Mark {}, [1, 2])
  _ = appended(mark, [333, 444])
  expect counts_at(appended(mark, [5])) == [1, 2, 5]
}

test "no count is reported from a file that's changed or cut short" {
  mark = appended(Mark {}, [1, 2])
  io.save("counts", each("1\n3\n", "1\n", ""))
  expect Tally.open(".", mark, _ => panic("it was visited")) fails Damaged { name: "counts" }
}

test "a file is cut back if it starts with the counts, and otherwise left alone" (added: List<u8>) {
  mark = appended(Mark {}, [1, 2])
  contents = concat([each("1\n2\n", "1\n3\n", ""), added])
  io.save("counts", contents)
  if contents.starts_with("1\n2\n") {
    expect counts_at(mark) == [1, 2] and io.read_text("counts") == "1\n2\n"
  } else {
    expect counts_at(mark) fails Damaged { name: "counts" }
    expect io.read("counts") == contents
  }
}

fn moves_of(tally: Tally, count: Size) -> List<Link> {
  var moves = List<Link>()
  tally.each_move(count, link => moves.push(link))
  moves
}

test "a route's moves read back from the first, and aren't taken for counts" (route: List<Link>) {
  var tally = Tally.open(".", appended(Mark {}, [1, 2]), _ => {})
  tally.end_counts()
  for moves in route.reversed().chunks(3) {
    tally.add_earlier_moves(moves)
    mark = tally.sync()
    tally.add_earlier_moves([Link { from: 9, to: 9 }])  // This is lost work.
    tally = Tally.open(".", mark, _ => {})
  }

  expect moves_of(tally, route.size) == route and counts_at(tally.sync()) == [1, 2]
}

test "a move that's changed after the file was opened isn't visited" {
  var tally = Tally.open(".", Mark {}, _ => {})
  tally.end_counts()
  tally.add_earlier_moves([Link { from: 0, to: 1 }])
  io.open_to_write("counts").write_at(2, [2])
  expect tally.each_move(1, _ => panic("it was visited")) fails Damaged { name: "counts" }
}
