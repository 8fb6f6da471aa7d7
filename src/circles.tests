// Jobs in laboratories that have no spare slot, where a careless move can't be undone.
import random { Rng }
import ./broken
import ./busy
import ./layout
import ./model { Capacity, Name, SlotNumber, Tape }
import ./plan
import ./samples { all_slots, finish, lab, take_step }
import ./state { State }

// One full cabinet, in which T1 and T2 are duplicates, as are T3 and T4, and so on.
fn pairs_bound_for(capacity: Capacity, targets: [Int]) -> State {
  lines = List.filled_by(targets.size, i => "T{i + 1} A-{i + 1} A-{targets[i] + 1} x{i / 2}")
  lab(capacity, [targets.size], lines.map(line => line[..]))
}

fn unsettled(state: State) -> List<Text> {
  tapes = state.tapes.all().to_map()
  tapes.keys().filter(barcode => tapes[barcode].status() is not :settled)
}

test "pairs of duplicates each move one slot along a full cabinet" {
  size = each(4, 200)
  var state = pairs_bound_for(each(2, 3, 12), List.filled_by(size, i => (i + 1) % size))
  finish(edit state, is_restless: each(false, true))
  expect unsettled(state).is_empty() and state.holds.size() == 0
}

test "a tape whose target holds its busy duplicate doesn't make way, so the circle can be finished" {
  var state = pairs_bound_for(2, [1, 2, 3, 0])
  busy.set_mark(edit state, "T2", true)
  finish(edit state, is_restless: false)

  // T3 and T4 are a pair too, so they can't move in just their own two slots.
  expect state.holds.all().to_list()
    == [("T1", :target_blocked), ("T2", :busy), ("T3", :no_spare_slot), ("T4", :no_spare_slot)]
  busy.set_mark(edit state, "T2", false)
  finish(edit state, is_restless: false)
  expect unsettled(state).is_empty()
}

test "a tape awaits its busy duplicate even if that one's target is broken" {
  var state = lab(2, [4], ["T1 A-1 A-2 x", "T2 A-2 A-4 x", "T3 A-3 A-1"])
  busy.set_mark(edit state, "T2", true)
  broken.set_mark(edit state, samples.slot("A-4"), true)
  expect state.next_step() is none
}

test "a carried tape is parked in time, if delivering the rest would leave it in a swap" {
  var state = lab(2, [3], ["T1 cart A-2 x", "T2 A-2 A-1 x", "T3 cart A-3"])
  finish(edit state, is_restless: each(false, true))
  expect unsettled(state).is_empty()
}

test "a tape that makes way isn't put in a swap with a duplicate, even if one is on the cart" {
  pair = each(["T1 cart A-1 x", "N1 A-1 - x"], ["T1 A-2 A-1 x", "N1 cart - x"])
  var state = lab(2, [2, 2], [pair[0], pair[1], "T2 B-1 B-2", "N2 B-2"])
  state.homes.put("N1", "A")
  finish(edit state, is_restless: each(false, true))
  expect unsettled(state).is_empty()
}

// Returns one of the 720 orders of six things.
fn order_of_six(number: Size) -> List<Int> {
  var order = List<Int>(), rest = number
  for next in 0..6 {
    order.insert(rest % (next + 1), next)
    rest /= next + 1
  }

  order
}

test "every rearrangement of three pairs is finished, unless a pair swaps" {
  (capacity, is_restless) = (each(2, 3, 12), each(false, true))
  var finished = 0
  for number in 0..720 {
    var state = pairs_bound_for(capacity, order_of_six(number))
    listed = swapping_pairs(state)
    finish(edit state, is_restless)
    expect unsettled(state) == listed and state.holds.all().keys() == listed
    finished += Int(listed.is_empty())
  }

  expect finished == 653
}

// Returns the tapes that are in the target of their only duplicate, while that's in theirs.
fn swapping_pairs(state: State) -> List<Text> {
  tapes = state.tapes.all().to_map()
  tapes.keys().filter(barcode => {
    copy_set = tapes[barcode].copy_set else return false
    [a, b] = tapes.values().filter(tape => tape.copy_set == copy_set) else return false
    a.target is not none and b.target is not none and a.target == b.slot() and b.target == a.slot()
  })
}

// Every slot has a tape and is a target. Most of the tapes are in pairs.
fn full_lab(edit rng: Rng) -> State {
  var sizes = List<SlotNumber>()
  for _ in 0..=rng.below(3) { sizes.push(2 + rng.below(3)) }
  var state = lab(2 + rng.below(3), sizes, [])
  var places = all_slots(state), targets = all_slots(state)
  rng.shuffle(edit places)
  rng.shuffle(edit targets)
  for number, place in places {
    copy_set = Name.of("x{min(number, places.size - 2) / 2}")
    state.tapes.insert("T{number}", Tape {
      place: :shelved(place),
      target: targets[number],
      copy_set,
    })
  }

  state
}

fn interrupt(edit state: State, edit rng: Rng) {
  slots = all_slots(state)
  slot = slots[rng.below(slots.size)]
  if rng.below(3) == 0 {
    layout.set_cart_capacity(edit state, max(state.cart_load(), 2 + rng.below(3)))
  } else if state.occupant(slot) is some(barcode) {
    busy.set_mark(edit state, barcode, not state.has_busy_tape(slot))
  } else {
    broken.set_mark(edit state, slot, not state.is_broken(slot))
  }
}

fn run_interrupted_job(edit rng: Rng) {
  var state = full_lab(edit rng)
  listed = swapping_pairs(state)
  plan.revise(edit state)
  for _ in 0..rng.below(25) {
    if rng.below(4) == 0 { interrupt(edit state, edit rng) } else { _ = take_step(edit state) }
    expect swapping_pairs(state).all(barcode => listed.has(barcode))
  }

  for barcode in state.tapes.all().keys() { busy.set_mark(edit state, barcode, false) }
  for slot in all_slots(state) { broken.set_mark(edit state, slot, false) }
  finish(edit state, is_restless: rng.below(2) == 0)
  expect unsettled(state) == listed
}

test "only a swap that was listed is held, though tapes are busy and slots break on the way" (
  seed: u64,
) {
  var rng = random.new(seed)
  for _ in 0..10 { run_interrupted_job(edit rng) }
}

fn run_job_that_displaces(edit rng: Rng) {
  var state = full_lab(edit rng)
  for barcode in state.tapes.all().keys() {
    if rng.below(3) == 0 {
      _ = state.tapes.update(barcode, tape => { tape.target = none })
    }
  }

  // If just one tape makes way, there's no choice of slot, so the list may amount to a swap.
  in_the_way = state.tapes.all().values().count(tape => {
    tape.target is none and tape.slot() is some(slot) and state.wanted_by(slot) is not none
  })

  if in_the_way == 1 { return }
  listed = swapping_pairs(state)
  finish(edit state, is_restless: rng.below(2) == 0)
  expect unsettled(state) == listed
}

test "tapes that make way aren't given slots that they can't get to" (seed: u64) {
  var rng = random.new(seed)
  for _ in 0..10 { run_job_that_displaces(edit rng) }
}
