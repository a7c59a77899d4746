test "a checkpoint reads back, unless it's changed or cut short" (
  checkpoint: Checkpoint,
  position: u16,
  flips: u8,
) {
  var saved = checkpoint.encode()
  at = Int(position) % saved.size
  expect Checkpoint.decode(saved) == checkpoint
  expect Checkpoint.decode(saved[..at]) is none
  saved[at] ^= flips
  expect (Checkpoint.decode(saved) is none) == (flips != 0)
}
