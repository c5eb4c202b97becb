import ./controls { usual_limits }
import ./runs { run_of }

fn found(text: Str, bags: [Int] = []) -> List<Finding> { examine(run_of(text, bags), usual_limits) }

test "a failed reference doubts all that's between the passing ones, or out to the run's end" {
  expect found("a=1 ref=2 b=1 blank=0 ref=3 b'=1 c=1 ref=2 d=1") == [:failed_reference(4, 2, 7)]
  expect found("a=1 blank=0 ref=1.8499 ref=2") == [:failed_reference(2, 0, 3)]
  expect found("ref=2 ref=3 ref=1 ref=2")
    == [:failed_reference(1, 1, 3), :failed_reference(2, 1, 3)]
  expect found("ref=3") == [:no_reference_passed, :failed_reference(0, 0, 1)]
}

test "only that same reference ends the doubt, even if another has the same figures" {
  expect found("ref=2 ref2=2 ref=3 ref2=2 a=1 ref=2") == [:failed_reference(2, 1, 5)]
  expect found("a=1 ref2=2 ref=3 ref2=2 b=1") == [:failed_reference(2, 0, 5)]
  expect found("ref2=2 ref=2 ref=3 ref2=1 ref=2 a=1 ref2=2")
    == [:failed_reference(2, 2, 4), :failed_reference(3, 1, 6)]
}

test "no blank passed if some were read and all of those failed" {
  expect found("blank=2 blank=2 ref=2") == [:no_blank_passed]
  expect found("blank=2") == [:no_reference_passed, :no_blank_passed]
  expect found("blank=2 blank=2 ref=2 blank=0.01") == []
  expect found("ref=2") == []
}

test "two references in a row that are over two deviations out on one side are drift" {
  expect found("ref=2 a=1 ref=2.11 b=1 ref=2.11 c=1 ref=2") == [:drift(1, 6, :high)]
  expect found("a=1 ref=1.89 ref=1.89 b=1") == [:drift(0, 4, :low)]
  expect found("ref=2.11 ref=2.1") == []
  expect found("ref=2.11 ref=1.89") == []
  expect found("ref=2.11 ref=2.06 ref=2.11") == []
}

test "so are four in a row that are over one deviation out" {
  expect found("ref=2 ref=2.06 ref=2.06 ref=2.06 ref=2.06 a=1") == [:drift(1, 6, :high)]
  expect found("ref=2.06 ref=2.06 ref=2.06") == []
  expect found("ref=2.06 ref=2.06 ref=2.05 ref=2.06 ref=2.06") == []
}

test "drift is dated from when the references began to lean" {
  expect found("ref=2 ref=2.06 ref=2.12 ref=2.3")
    == [:drift(1, 4, :high), :failed_reference(3, 3, 4)]
}

test "a run can drift twice" {
  expect found("ref=2.11 ref=2.11 ref=2 ref=1.89 ref=1.89")
    == [:drift(0, 2, :high), :drift(3, 5, :low)]
}

test "a control that fails a little high just after a rich bag is contaminated" {
  expect found("ref=2 a=8 blank=0.08") == [:contamination(2), :no_blank_passed]
  expect found("ref=2 a=8 blank=0.8") == [:contamination(2), :no_blank_passed]
  expect found("ref=2 a=20 ref=2.4") == [:contamination(2), :failed_reference(2, 1, 3)]
  expect found("ref=2 a=0.3 blank=0 b=9 a'=0.5") == [:contamination(4)]
}

test "a failed blank is contaminated if the bag before read at least twice as much" {
  expect found("ref=2 a=8 blank=0.8001") == [:contamination(2), :no_blank_passed]
  expect found("ref=2 a=8 blank=4") == [:contamination(2), :carry_over([1]), :no_blank_passed]
  expect found("ref=2 a=8 blank=4.0001") == [:no_blank_passed]
}

test "other failures aren't blamed on the bag before" {
  expect found("ref=2 a=8 blank=0.01") == []
  expect found("ref=2 a=8 ref=2.8001") == [:failed_reference(2, 1, 3)]
  expect found("ref=2 a=0.3 blank=0 b=9 a'=1.2001") == []
  expect found("ref=2 a=20 ref=1.7") == [:failed_reference(2, 1, 3)]
  expect found("ref=2 a=3 ref=2.2") == [:failed_reference(2, 1, 3)]
  expect found("blank=0.08 a=8 ref=2") == [:no_blank_passed]
}

test "two failed controls that have each other's readings were swapped, however far apart" {
  expect found("blank=2 a=1 ref=2 b=1 ref=0")
    == [:swap(0, 4), :failed_reference(4, 3, 5), :no_blank_passed]
  expect found("a=0 ref=2 a'=1 ref=2 blank=1")
    == [:contamination(4), :carry_over([2]), :swap(0, 4), :no_blank_passed]
}

test "a failed control may have been swapped with a neighbor that has its reading" {
  expect found("ref=2 a=0.7 blank=0.9 b=0") == [:swap(2, 3), :no_blank_passed]
  expect found("ref=2 a=2.05 ref=0.9 b=1.95")
    == [:swap(1, 2), :swap(2, 3), :failed_reference(2, 1, 4)]
  expect found("blank=0.9 a=1 ref=2 b=0", bags: [2, 3, 4, 1]) == [:swap(0, 3), :no_blank_passed]
}

test "a distant sample, a passing control or a bag's own twin isn't a partner in a swap" {
  expect found("blank=0.9 a=1 ref=2 b=0") == [:no_blank_passed]
  expect found("ref=2 blank=0.9 blank=0") == [:contamination(1)]
  expect found("ref=2 a=1 a'=1.5") == []
}

fn clean_blanks(count: Size) -> Text { " blank=0".repeat(count) }

test "once two blanks of six are contaminated, so is any poor sample that follows a rich one" {
  (dirty, rest) = ("ref=2 a=5 blank=0.1 b=10 blank=0.4", clean_blanks(4))
  expect found("{dirty} c=5 d=0.99{rest}")
    == [:contamination(2), :contamination(4), :carry_over([6])]
  expect found("{dirty} c=5 d=1{rest}") == [:contamination(2), :contamination(4)]
  expect found("{dirty} c=0.5 d=0.02{rest}") == [:contamination(2), :contamination(4)]
  expect found("ref=2 a=5 blank=0.1 c=5 d=0.2{clean_blanks(5)}") == [:contamination(2)]
}

test "where at most five blanks were read, one is enough" {
  dirty = "ref=2 a=5 blank=0.1 c=5 d=0.2"
  expect found(dirty) == [:contamination(2), :carry_over([4]), :no_blank_passed]
  expect found("{dirty}{clean_blanks(each(1, 4))}") == [:contamination(2), :carry_over([4])]
}

test "a reference that drifted isn't also called contaminated, though a blank may be" {
  expect found("ref=2 a=9 ref=2.2 b=9 blank=0.1 ref=2.2") == [
    :drift(1, 6, :high),
    :contamination(4),
    :failed_reference(2, 1, 6),
    :failed_reference(5, 1, 6),
    :no_blank_passed,
  ]
}

test "carry-over goes by the largest share of five, or the second of six, in whatever order" {
  (a, b, c) = each(("0.1", "0.3", "0.9"), ("0.9", "0.1", "0.3"), ("0.3", "0.9", "0.1"))
  dirty = "ref=2 a=10 blank={a} b=10 blank={b} c=10 blank={c}"
  expect found("{dirty} d=10 e=8.9999{clean_blanks(2)}").last() == :carry_over([8])
  expect found("{dirty} d=10 e=9{clean_blanks(2)}").last() == :contamination(6)
  expect found("{dirty} d=10 e=2.9999{clean_blanks(3)}").last() == :carry_over([8])
  expect found("{dirty} d=10 e=3{clean_blanks(3)}").last() == :contamination(6)
}

test "each failed bag is paired with only the first failed bag that fits it" {
  expect found("blank=2 ref=0 ref=2 blank=2 ref=0") == [
    :swap(0, 1),
    :swap(1, 3),
    :swap(0, 4),
    :failed_reference(1, 0, 2),
    :failed_reference(4, 3, 5),
    :no_blank_passed,
  ]
}
