// The names and amounts that the rest of the program is written in.
import json { Json }

pub type Percent = Decimal(4)

// Copper as a percentage of the rock's mass. Four places are one part per million.
pub type Copper = Percent where 0 <= it <= 100

// What the mine calls a sample or a reference material. A new one also has to pass new_names.stet.
pub type Name = Text
  where is_name(it),
    "must be 1 to 100 bytes, with no outer space, control code, or . or .. as a part"

// A sample is looked up by a URL's path, which can't hold a control code, or "." or ".." as a part.
fn is_name(text: Str) -> Bool {
  1 <= text.size <= 100
    and text.trim() == text
    and text.bytes.all(byte => byte >= 32 and byte != 127)
    and text.split_in(separators).all(part => part != "." and part != "..")
}

const separators = ascii_set(`/\;`)

pub type Deviation = Percent where 0 < it <= 100

// Material of known grade, with the standard deviation that its certificate gives.
pub data Reference is Json { name: Name, copper: Copper, deviation: Deviation }

// What a certificate says, which may have been mistyped or be reissued.
pub data Figures is Json { copper: Copper, deviation: Deviation }

pub fn Reference.figures(self) -> Figures { Figures { copper: @copper, deviation: @deviation } }
