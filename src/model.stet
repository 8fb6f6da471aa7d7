// The things that the laboratory talks about.

const name_characters = ascii_set_where(c => c is 'A'..='Z' | 'a'..='z' | '0'..='9' | '-' | '_')

// Names go in paths and in spoken instructions, so they have no spaces or punctuation.
pub type Name = Text
  where 1 <= it.size <= 64 and it.bytes.all(c => name_characters.has(c)),
    "must be 1 to 64 letters, digits, - or _"

pub type SlotNumber = Int where 1 <= it <= max_slots

// The most slots that all the cabinets may have together.
pub const max_slots = 50_000

// Its slots are numbered from 1.
pub data Cabinet { slots: SlotNumber }
