// Helpers for the tests that read runs.
import random
import ./run_cursor { Cursor }
import ./runs { Run, Writer }

// Returns ascending words in clusters, with differences of every size.
pub fn clustered_words(seed: u64, max_count: Int) -> List<u64> {
  var rng = random.new(seed), words = Set<u64>()
  for _ in 0..rng.below(max_count + 1) {
    // The bits that vary are few enough for two samples to share some words.
    word = rng.next()
      & if rng.below(2) == 0 { 0x8000_0000_000c_0087 } else { 0xff00_0000_0002_0001 }
    words.add(if rng.below(8) == 0 { ~word } else { word })
  }

  words.keys().sorted()
}

// Every other piece is held in memory.
pub fn run_of(label: Str, words: [u64], piece_size: Int) -> Run {
  var run = Run {}
  for i, piece in words.chunks(piece_size).list() {
    var writer = Writer.new(".", "{label}-{i}")
    writer.add_all(piece)
    run.pieces.append(writer.finish(i % 2 * (1 << 20)).pieces)
  }

  run
}

pub fn words_in(folder: Path, run: Run) -> List<u64> {
  var cursor = Cursor.new(folder, run, 0, 2), words = List<u64>()
  cursor.visit_through(u64.max_value(), word => words.push(word))
  words
}
