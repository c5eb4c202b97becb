import ./grades { Name }

// The reader of a request checks the first, and `State.rules` the second.
fn can_be_new(name: Str) -> Bool { Name.of(name) is not none and is_allowed(name) }

fn chars_with(property: Str) -> List<Char> {
  ranges = unicode.property_ranges(property) else panic("there's no such property")
  var chars = List<Char>()
  for range in ranges.chunks(2) {
    for code in range[0]..=range[1] { chars.push(Char.of(u32(code)) else continue) }
  }

  chars
}

test "no character that can't be seen makes a second name, but for a plain space inside it" {
  for char in chars_with(each("White_Space", "Control", "Format", "Default_Ignorable_Code_Point")) {
    expect not can_be_new("{char}DH1") and not can_be_new("DH1{char}")
    expect can_be_new("DH{char}1") == (char == ' ')
  }
}

test "any letter can be in a name, and only one of the ways to encode it can" {
  for char in chars_with(each("Uppercase_Letter", "Lowercase_Letter", "Hangul", "Katakana")) {
    if unicode.is_default_ignorable(char) { continue }
    name = "DH{char}1"
    spellings = Set.of([name, unicode.nfc(name), unicode.nfd(name)])
    expect spellings.count(spelling => can_be_new(spelling)) == 1
  }
}
