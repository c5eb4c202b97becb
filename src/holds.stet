// How far a failure reaches. A bag's turn is its place in the testing order, counted from 0.

// What's known about one turn. Most real samples are unchecked, since nothing says what they hold.
pub type Mark = passed | failed | unchecked

// No passing control stands at either of these turns, or between them.
pub spec fn in_one_stretch(marks: [Mark], a: Int, b: Int) -> Bool {
  every turn in 0..marks.size {
    if a <= turn <= b or b <= turn <= a { marks[turn] is not :passed }
  }
}

pub fn is_held(marks: [Mark], turn: Size) -> Bool {
  require turn < marks.size
  claim result == any other in 0..marks.size {
    marks[other] is :failed and in_one_stretch(marks, turn, other)
  }

  for earlier in reverse 0..turn + 1 {
    if marks[earlier] is :failed { return true }
    if marks[earlier] is :passed { break }
  }

  for later in turn..marks.size {
    if marks[later] is :failed { return true }
    if marks[later] is :passed { break }
  }

  false
}
