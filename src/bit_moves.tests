import random

test "each bit goes to its targets" (seed: u64, bits: u8, count: u8) {
  var rng = random.new(seed)
  targets = List.filled_by(Int(bits) % 65, _ => rng.next() & rng.next() & rng.next())
  var words = List.filled_by(count, _ => rng.next() & rng.next())
  expected = words.map(word => {
    var moved: u64 = 0
    for bit, target in targets {
      if (word >> bit) & 1 == 1 { moved |= target }
    }

    moved
  })

  make_room(edit words, count)
  BitMoves.new(targets.size, bit => targets[bit]).apply(edit words, count)
  expect words[..count] == expected
}
