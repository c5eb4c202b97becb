// In a picture, P is a passing control, F a failed one and a dot a sample. Held samples become #.
fn held(picture: Str) -> Text {
  marks: List<Mark> = picture.bytes.map(letter => match letter {
    'P' => :passed
    'F' => :failed
    else => :unchecked
  })

  var shown = ""
  for turn, letter in picture.bytes {
    shown.push_char(if letter == '.' and is_held(marks, turn) { '#' } else { Char(letter) })
  }

  shown
}

test "a failure holds the samples back to the passing controls on either side" {
  expect held("..P..F...P..") == "..P##F###P.."
  expect held(".P.F.F.P.P.F.P.") == ".P#F#F#P.P#F#P."
  expect held(".PFP.") == ".PFP."
}

test "with no passing control on one side, the hold runs to that end" {
  expect held("..F..P..") == "##F##P.."
  expect held("..P..F..") == "..P##F##"
  expect held(".F.") == "#F#"
}

expect held("..P..P..") == "..P..P.."
