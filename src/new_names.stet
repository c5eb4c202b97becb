// The rule on the name of a new sample or reference. It isn't part of `Name`, which also has to fit
// the names that earlier releases saved.
import error
import unicode

// Refuses a name that can't be added, and says why.
pub fn check(name: Str) {
  if not is_plainly_spelled(name) {
    fail error.bad_request("has an unusual space or an invisible character, or isn't in NFC form")
  }

  // The router takes a segment that's U+FFFD alone for one that it couldn't decode, and gives 404.
  if name == "\u{fffd}" { fail error.bad_request("couldn't be looked up by its path") }
}

// Names are compared byte for byte, so a new one mustn't differ from another in a way that can't be
// seen.
pub fn is_plainly_spelled(name: Str) -> Bool {
  name.chars.all(char => unicode.is_printable(char) and not unicode.is_default_ignorable(char))
    and unicode.nfc(name) == name
}

// This is the rule as `State.rules` has it. It doesn't call `check`, so that it finds a slip there.
pub fn is_allowed(name: Str) -> Bool { is_plainly_spelled(name) and name != "\u{fffd}" }
