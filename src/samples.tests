// Helpers that build small laboratories for the other tests.
import ./model { Cabinet, Capacity, Name, Slot, SlotNumber, Tape }
import ./state { State }

pub fn slot(label: Str) -> Slot { Slot.read(label) else panic("a test has a bad label") }

// The cabinets are named A, B and so on. Each tape is written as its barcode, its place, its target
// and its copy set, as in "T1 A-1 B-2 run7". A place may be "cart" or "missing", and "-" is no
// target.
pub fn lab(capacity: Capacity, cabinets: [SlotNumber], tapes: [Str]) -> State {
  var state = State { cart_capacity: capacity }
  for index, slots in cabinets {
    state.cabinets.put("{Char(u8(65 + index))}", Cabinet { slots })
  }

  for line in tapes {
    words = line.words().list()
    var tape = Tape {
      place: match words[1] {
        "cart" => :on_cart
        "missing" => :missing(none)
        else => :shelved(slot(words[1]))
      },
    }

    if words.get(2) is some(label) and label != "-" { tape.target = slot(label) }
    if words.get(3) is some(name) { tape.copy_set = Name.of(name) }
    state.tapes.insert(words[0], tape)
  }

  state
}
