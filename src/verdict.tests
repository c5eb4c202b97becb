import ./controls { usual_limits }
import ./runs { run_of }

// The names of the real samples that are held.
fn held(text: Str, bags: [Int] = []) -> Text {
  run = run_of(text, bags)
  verdict = judge(run, usual_limits)
  var names = List<Text>()
  for turn, assay in run {
    if verdict.held[turn] and assay.content is :sample(name) { names.push(name) }
  }

  names.join(" ")
}

test "a clean run is released whole" {
  expect held("a=1 ref=2 b=3 blank=0 c=0.5 a'=1.02 d=0.4") == ""
  expect held("") == ""
}

test "a failed control holds only its own stretch" {
  expect held("a=0.3 ref=2 b=0.3 blank=0.2 c=0.3 ref=2 d=0.3") == "b c"
  expect held("a=1 blank=0 b=1 ref=3 c=1 a'=1 d=1 ref=2") == "b c"
}

test "duplicates that disagree hold the stretches of both" {
  expect held("a=1 b=1 ref=2 c=1 blank=0 a'=3 d=1 ref=2 e=1") == "a b d"
}

test "nothing is released unless a reference passed" {
  expect held("a=1 blank=0 b=1 a'=1 ref=4") == "a b"
  expect held("a=1 blank=0 b=1 a'=1") == "a b"
}

test "drift holds samples out to the sound references, past blanks and duplicates that pass" {
  expect held("a=1 ref=2 b=1 blank=0 c=1 ref=2.12 d=1 b'=1 ref=2.14 e=1 ref=2 f=1") == "b c d e"
}

test "a sample that may have been swapped is held with its stretch, wherever it was tested" {
  run = "blank=0.9 a=1 ref=2 b=1 ref=2 c=0 d=1"
  expect held(run) == "a"
  expect held(run, bags: [2, 3, 4, 5, 6, 1, 7]) == "a c d"
}

test "a habit of carrying over holds stretches whose own controls passed" {
  expect held("a=5 blank=0.1 b=5 blank=0.1 ref=2 c=5 d=0.2 ref=2 e=1") == "a b c d"
}

// The sample e is barren, and both of its halves read only the 2% that the blanks picked up too.
test "halves that agree don't clear a sample of carry-over, since both may have picked it up" {
  expect held("a=5 blank=0.1 b=5 blank=0.1 ref=2 c=5 e=0.1 ref=2 d=5 e'=0.1 f=1 ref=2 g=1")
    == "a b c e d f"
}
