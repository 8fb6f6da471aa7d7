// Jobs in which tapes with no target have to make way for others.
import random { Rng }
import ./broken
import ./model { Name, Slot, SlotNumber, Tape }
import ./plan
import ./samples { all_slots, finish, lab, take_step }
import ./scan
import ./state { State }

fn crowded_lab(edit rng: Rng) -> State {
  var sizes = List<SlotNumber>()
  for _ in 0..3 { sizes.push(2 + rng.below(4)) }
  var state = lab(1 + rng.below(3), sizes, [])
  var places = all_slots(state), targets = all_slots(state)
  rng.shuffle(edit places)
  rng.shuffle(edit targets)
  for number in 0..places.size - 1 - rng.below(4) {
    var tape = Tape { place: :shelved(places[number]), is_busy: rng.below(12) == 0 }
    if rng.below(2) == 0 { tape.target = targets[number] }
    if number < 6 { tape.copy_set = Name.of("x{number / 2}") }
    state.tapes.insert("T{number}", tape)
  }

  state
}

fn slot_of(state: State, barcode: Str) -> Slot {
  state.tapes.get(barcode)?.slot() else panic("it isn't in a slot")
}

fn empty_slots(state: State) -> List<Slot> {
  all_slots(state).filter(slot => state.occupant(slot) is none)
}

fn break_or_mend_a_slot(edit state: State, edit rng: Rng) {
  slots = empty_slots(state)
  slot = slots[rng.below(slots.size)]
  broken.set_mark(edit state, slot, not state.is_broken(slot))
}

fn run_job(edit rng: Rng) {
  var state = crowded_lab(edit rng)
  start = copy state
  var watched = state.tapes.all().keys().filter(barcode => state.tapes.get(barcode)?.target is none)
  if rng.below(2) == 0 {
    break_or_mend_a_slot(edit state, edit rng)
    for _ in 0..rng.below(12) { _ = take_step(edit state) }

    // A tape that has finished moving isn't fetched back if room turns up later.
    steps = state.steps.all().values()
    watched.retain(barcode => steps.any(step => step.tape() == barcode))
    break_or_mend_a_slot(edit state, edit rng)
  }

  finish(edit state, is_restless: rng.below(2) == 0)
  for room in empty_slots(state).filter(slot => not state.is_broken(slot)) {
    for barcode in watched {
      if slot_of(start, barcode).cabinet != room.cabinet { continue }
      expect slot_of(state, barcode).cabinet == room.cabinet
    }
  }
}

test "a tape with no target ends in another cabinet only if its own is left full" (seed: u64) {
  var rng = random.new(seed)
  for _ in 0..20 { run_job(edit rng) }
}

test "a tape that was to make way stays put if it turns up in another cabinet" {
  var state = lab(2, [3, 1], ["N1 A-1", "T1 A-2 A-1"])
  plan.revise(edit state)
  if each(false, true) { _ = take_step(edit state) }
  state.operator = "ann"
  _ = scan.record(edit state, "ann", state.scan_number, samples.slot("B-1"), "N1")
  expect state.steps.all().values().all(step => step.tape() != "N1")
}

test "a last copy with no target is put down in its own cabinet" {
  var state = lab(2, [3, 1], ["N1 A-1 - x", "T1 A-2 A-1", "N2 B-1 - x"])
  plan.revise(edit state)
  _ = take_step(edit state)
  _ = scan.record(edit state, "ann", state.scan_number, samples.slot("B-1"), none)
  finish(edit state, is_restless: false)
  expect slot_of(state, "N1") == samples.slot("A-3")
}
