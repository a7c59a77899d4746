// Sends each bit of a word to some others, for many words at once. All the bits that go the same
// distance go in one rotation, which vectors can do.

// How many words are rotated at once.
const long_row = 32
const short_row = 8

type Rotation { movers: u64, by: u64 where it < 64 }

pub type BitMoves { rotations: List<Rotation> }

// Where a word's bits go.
pub spec fn BitMoves.result_of(self, word: u64) -> u64 { rotated(@rotations, word) }

spec fn rotated(rotations: [Rotation], word: u64) -> u64 {
  last = rotations.last() else return 0
  rotated(rotations[..rotations.size - 1], word) | (word & last.movers).rotate_left(Int(last.by))
}

// `targets` returns the bits that one of the first `bit_count` goes to.
pub fn BitMoves.new(bit_count: Size, targets: fn(Int) -> u64) -> BitMoves {
  var movers = [u64(0); 64]
  for bit in 0..bit_count {
    distances = targets(bit).rotate_right(bit)
    for by in 0..64 { movers[by] |= ((distances >> by) & 1) << bit }
  }

  all = List.filled_by(64, by => Rotation { movers: movers[by], by: u64(by) })
  BitMoves { rotations: all.filter(rotation => rotation.movers != 0) }
}

// Makes a list long enough to pass to `apply` with this count.
pub inline fn make_room(edit words: List<u64>, count: Size) {
  if words.size < count + long_row { words.grow_to(count + long_row, 0) }
}

// Changes the first `count` words, and maybe some after them. Call it from a `simd fn`.
pub inline fn BitMoves.apply(self, edit words: [u64], count: Size) {
  claim count <= words.size and every i in 0..count { words[i] == @result_of((old words)[i]) }

  var at = 0
  while count - at > short_row {
    rotate<long_row>(@rotations, edit words[at..at + long_row])
    at += long_row
  }

  if at < count {
    rotate<short_row>(@rotations, edit words[at..at + short_row])
  }
}

inline fn rotate<n>(rotations: [Rotation], edit words: [u64]) {
  require words.size == n

  claim every k in 0..n { words[k] == rotated(rotations, (old words)[k]) }

  var row = [u64(0); n], moved = [u64(0); n]
  for k in 0..n { row[k] = words[k] }
  for done, rotation in rotations {
    invariant every k in 0..n { moved[k] == rotated(rotations[..done], row[k]) }

    for k in 0..n {
      moved[k] |= (row[k] & rotation.movers).rotate_left(Int(rotation.by))
    }
  }

  for k in 0..n { words[k] = moved[k] }
}
