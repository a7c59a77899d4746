import system { FakeDisk }
import ./runs { Piece, Run }

with Fs, Disk, FileInfo, FileControl = FakeDisk.new()

test "a checkpoint reads back, unless it's changed or cut short" (
  checkpoint: Checkpoint,
  position: u16,
  flips: u8,
) {
  var saved = checkpoint.encode()
  at = Int(position) % saved.size
  expect Checkpoint.decode(saved) == checkpoint
  expect Checkpoint.decode(saved[..at]) is none
  saved[at] ^= flips
  expect (Checkpoint.decode(saved) is none) == (flips != 0)
}

fn size_in(saved: [u8]) -> Int? {
  io.save("checkpoint", saved)
  size_after_stage(io.open("checkpoint"))
}

test "what follows the stage is the same for any stage, and less than a new checkpoint" (
  checkpoint: Checkpoint,
) {
  pages = List.filled(each(1, 100_000), u8(0))
  piece = Piece { name: "layer-0", count: 1, first: 0, last: 0, page_count: 1, held: pages }
  layers = Layers { distance: 0, frontier: Run { pieces: [piece] }, older: [] }
  size = size_in(checkpoint.encode()) else panic("it isn't damaged")
  expect size_in(Checkpoint { ..checkpoint, stage: :in_cells(layout.any_shape, layers) }.encode())
    == size

  beginning = Checkpoint { ..checkpoint, counts: Mark {}, stage: :starting }
  expect beginning.encode().size - 64 <= size <= beginning.encode().size
}

test "what follows the stage is less than a new checkpoint, even with the largest numbers" (
  puzzle: Puzzle,
) {
  largest = Mark { size: 1 << 56, checksum: u32.max_value() }
  beginning = Checkpoint { puzzle, counts: Mark {}, stage: :starting }
  saved = Checkpoint { ..beginning, counts: largest, goal_distance: 1 << 56, trail: largest }
  expect size_in(saved.encode()) is some(size) and size <= beginning.encode().size
}

test "a checkpoint that's changed or cut short has no size" (
  checkpoint: Checkpoint,
  position: u16,
) {
  var saved = checkpoint.encode()
  at = Int(position) % saved.size
  expect size_in(saved[..at]) is none
  saved[at] ^= 1
  expect size_in(saved) is none
}
