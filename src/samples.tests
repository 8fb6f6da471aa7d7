// Helpers that build small laboratories for the other tests.
import random
import ./model { Cabinet, Capacity, Name, Slot, SlotNumber, Step, Tape }
import ./plan
import ./scan
import ./state { State }
import ./upgrade

pub fn slot(label: Str) -> Slot { Slot.read(label) else panic("a test has a bad label") }

// The cabinets are named A, B and so on. Each tape is written as its barcode, its place, its target
// and its copy set, as in "T1 A-1 B-2 run7". A place may be "cart" or "missing", and "-" is no
// target.
pub fn lab(capacity: Capacity, cabinets: [SlotNumber], tapes: [Str]) -> State {
  var state = State { cart_capacity: capacity }
  for index, slots in cabinets {
    state.cabinets.put("{Char(u8(65 + index))}", Cabinet { slots })
  }

  for line in tapes {
    parts = line.words().list()
    var tape = Tape {
      place: match parts[1] {
        "cart" => :on_cart
        "missing" => :missing(none)
        else => :shelved(slot(parts[1]))
      },
    }

    if parts.get(2) is some(label) and label != "-" { tape.target = slot(label) }
    if parts.get(3) is some(name) { tape.copy_set = Name.of(name) }
    expect not state.tapes.has_conflict(parts[0], tape)  // The store would refuse to save it.
    state.tapes.insert(parts[0], tape)
  }

  state
}

// Writes steps as in "pick T1 A-1, place T1 B-2".
pub fn words(steps: [Step]) -> Text {
  lines = steps.map(step => match step.action {
    :check => "check {step.slot}"
    :look => "look {step.slot}"
    :pick(barcode) => "pick {barcode} {step.slot}"
    :place(barcode) => "place {barcode} {step.slot}"
    :park(barcode) => "park {barcode} {step.slot}"
  })

  lines.join(", ")
}

// A small, crowded laboratory, caught at any point in a job.
pub fn random_lab(edit rng: random.Rng) -> State {
  var sizes = List<SlotNumber>()
  for _ in 0..=rng.below(4) { sizes.push(1 + rng.below(5)) }
  var state = lab(1 + rng.below(4), sizes, [])
  var places = all_slots(state), targets = all_slots(state)
  rng.shuffle(edit places)
  rng.shuffle(edit targets)
  copy_sets = 1 + rng.below(places.size / 2 + 1)
  for number in 0..places.size + 1 - rng.below(4) {
    var tape = Tape { place: :missing(none) }
    if rng.below(8) == 0 and state.cart_load() < state.cart_capacity {
      tape.place = :on_cart
    } else if rng.below(20) > 0 and places.pop() is some(place) {
      tape.place = :shelved(place)
      tape.is_busy = rng.below(12) == 0
    }

    if rng.below(8) > 0 { tape.target = targets.pop() }
    if rng.below(4) > 0 { tape.copy_set = Name.of("set{number % copy_sets}") }
    state.tapes.insert("T{number}", tape)
  }

  state
}

pub fn all_slots(state: State) -> List<Slot> {
  state.cabinets.all().to_list().flat_map(((name, cabinet)) => {
    List.filled_by(cabinet.slots, index => slot("{name}-{index + 1}"))
  })
}

// Makes the move that the guide asks for, if there is one, and returns it.
pub fn take_step(edit state: State) -> Step? {
  step = try state.next_step()
  state.operator = "ann"
  outcome = scan.record(edit state, "ann", state.scan_number, step.slot, step.tape())
  expect outcome is :picked | :shelved
  expect not upgrade.is_outdated(state)  // So a restart here would leave the plan alone.
  step
}

// Plans the job and follows the guide to its end. A restless one is revised after every scan.
pub fn finish(edit state: State, is_restless: Bool) {
  plan.revise(edit state)
  for _ in 0..=10 * state.tapes.size() {
    if take_step(edit state) is none { return }
    if is_restless { plan.revise(edit state) }
  }

  panic("the job never ends")
}
