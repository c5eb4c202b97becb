// The names and amounts that the rest of the program is written in.
import json { Json }

pub type Percent = Decimal(4)

// Copper as a percentage of the rock's mass. Four places are one part per million.
pub type Copper = Percent where 0 <= it <= 100

// What the mine calls a sample or a reference material.
pub type Name = Text
  where is_name(it), "must be 1 to 100 bytes, with no space at either end, and more than just dots"

// A URL's path can't hold "." or "..", so nothing could be looked up by such a name.
fn is_name(text: Str) -> Bool {
  1 <= text.size <= 100 and text.trim() == text and text != "." and text != ".."
}

pub type Deviation = Percent where 0 < it <= 100

// Material of known grade, with the standard deviation that its certificate gives.
pub data Reference is Json { name: Name, copper: Copper, deviation: Deviation }
