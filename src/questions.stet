// What each cell of a window has to ask about the large disks. In any one window, all the positions
// that ask the same question get the same answer.

// `peg` is the peg that it's about, or the one that its link starts from.
pub data Question { askers: u64, number: u32, peg: u32 }

pub type Questions<T> {
  pub readonly askers: List<u64>,  // for each cell, the positions that ask anything
  pub readonly subjects: List<T>,  // the link or the peg, by the question's number
  starts: List<u32>,
  questions: List<Question>,
}

// They're in the order of their pegs.
pub inline fn Questions.of_cell<T>(self, offset: Int) -> [Question] {
  @questions[Int(@starts[offset])..Int(@starts[offset + 1])]
}

// All that matters to a question about the way that a window's own disks are stacked.
pub data Stacks { source_size: Size = 0, target_size: Size = 0, target: u64 = 0 }

// Collects each cell's questions in turn. Two are the same if they have the same subject and
// Stacks.
pub type Asking<T: Key> { all: Questions<T>, numbers: Map<(T, Stacks), Size>, first: Size = 0 }

pub fn Asking.new<T: Key + Plain>() -> Asking<T> {
  Asking { all: Questions { askers: [], subjects: [], starts: [0], questions: [] }, numbers: Map() }
}

pub fn Asking.ask<T: Key + Plain>(edit self, askers: u64, peg: Size, subject: T, stacks: Stacks) {
  number = @numbers.get_or_insert((subject, stacks), @all.subjects.size)
  if number == @all.subjects.size { @all.subjects.push(subject) }
  for edit earlier in reverse @all.questions[@first..] {
    if @all.subjects[Int(earlier.number)] != subject { break }
    if Int(earlier.number) == number {
      earlier.askers |= askers
      return
    }
  }

  @all.questions.push(Question { askers, number: u32(number), peg: u32(peg) })
}

pub fn Asking.end_cell<T: Key + Plain>(edit self) {
  var askers: u64 = 0
  for question in @all.questions[@first..] { askers |= question.askers }
  @all.askers.push(askers)
  @first = @all.questions.size
  @all.starts.push(u32(@first))
}

// Returns roughly how much memory the questions take, here and while they're being answered.
pub fn Asking.bytes<T: Key + Plain>(self) -> Int { 32 * @all.questions.size + 96 * @numbers.size }

pub fn Asking.finish<T: Key + Plain>(take self) -> Questions<T> { @all }
