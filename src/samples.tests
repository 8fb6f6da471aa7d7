// Helpers that build small laboratories for the other tests.
import ./model { Cabinet, Capacity, Name, Slot, SlotNumber, Step, Tape }
import ./state { State }

pub fn slot(label: Str) -> Slot { Slot.read(label) else panic("a test has a bad label") }

// The cabinets are named A, B and so on. Each tape is written as its barcode, its place, its target
// and its copy set, as in "T1 A-1 B-2 run7". A place may be "cart" or "missing", and "-" is no
// target.
pub fn lab(capacity: Capacity, cabinets: [SlotNumber], tapes: [Str]) -> State {
  var state = State { cart_capacity: capacity }
  for index, slots in cabinets {
    state.cabinets.put("{Char(u8(65 + index))}", Cabinet { slots })
  }

  for line in tapes {
    parts = line.words().list()
    var tape = Tape {
      place: match parts[1] {
        "cart" => :on_cart
        "missing" => :missing(none)
        else => :shelved(slot(parts[1]))
      },
    }

    if parts.get(2) is some(label) and label != "-" { tape.target = slot(label) }
    if parts.get(3) is some(name) { tape.copy_set = Name.of(name) }
    state.tapes.insert(parts[0], tape)
  }

  state
}

// Writes steps as in "pick T1 A-1, place T1 B-2".
pub fn words(steps: [Step]) -> Text {
  lines = steps.map(step => match step.action {
    :pick(barcode) => "pick {barcode} {step.slot}"
    :place(barcode) => "place {barcode} {step.slot}"
    :park(barcode) => "park {barcode} {step.slot}"
  })

  lines.join(", ")
}
