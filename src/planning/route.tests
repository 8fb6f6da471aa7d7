import random
import ../model { Cabinet, Name, SlotNumber, Tape }
import ../samples { all_slots, lab, random_lab, words }

fn steps_for(state: State) -> Text { words(checked_plan(state).steps) }

// Returns the tapes on the cart that have a copy set, and no copy in a slot.
fn at_risk(tapes: Map<Text, Tape>) -> List<Text> {
  tapes.keys().filter(barcode => {
    tape = tapes[barcode]
    tape.place is :on_cart
      and tape.copy_set is not none
      and not tapes.any(
        (_, other) => other.copy_set == tape.copy_set and other.place is :shelved(_)
      )
  })
}

// Follows the steps as an operator would, checking the spec's rules at each one. It shares no code
// with the planner. Returns the tapes as they end up.
fn replay(state: State, steps: [Step]) -> Map<Text, Tape> {
  var tapes = state.tapes.all().to_map()
  for step in steps {
    expect state.has_slot(step.slot) and not state.is_broken(step.slot)
    urgent = at_risk(tapes)
    expect urgent.is_empty() or urgent.any(barcode => step.tape() == barcode)
    match step.action {
      :check | :look => panic("a route has only moves")
      :pick(barcode) => {
        expect not may_be_last_copy(tapes, tapes[barcode])
        edit tape = tapes.get(barcode) else panic("no such tape")
        expect tape.place == :shelved(step.slot) and not tape.is_busy
        tape.place = :on_cart
        if copy tape.copy_set is some(copy_set) {
          expect tapes.any((_, other) => other.copy_set == copy_set and other.place is :shelved(_))
        }
      }
      :place(barcode) | :park(barcode) => {
        expect tapes.all((_, other) => other.place != :shelved(step.slot))
        edit tape = tapes.get(barcode) else panic("no such tape")
        expect tape.place is :on_cart and (step.action is :place(_)) == (tape.target == step.slot)
        tape.place = :shelved(step.slot)
      }
    }

    expect tapes.count((_, tape) => tape.place is :on_cart) <= state.cart_capacity
  }

  tapes
}

fn is_only_copy(tapes: Map<Text, Tape>, tape: Tape) -> Bool {
  present =
    tapes.count((_, other) => other.copy_set == tape.copy_set and other.place is not :missing(_))
  tape.copy_set is not none and present == 1
}

fn may_be_last_copy(tapes: Map<Text, Tape>, tape: Tape) -> Bool {
  slot = tape.slot() else return false
  tape.target is none and tape.copy_set is none and tapes.any((_, lost) => {
    lost.place == :missing(slot)
      and lost.copy_set is not none
      and tapes.all((_, other) => other.copy_set != lost.copy_set or other.place is :missing(_))
  })
}

// Makes a plan, and checks that it's safe and has a true reason for all that it leaves undone.
fn checked_plan(state: State) -> Plan {
  plan = make_plan(state)
  (tapes, holds) = (replay(state, plan.steps), Map.of_pairs(plan.holds))
  slots = state.cabinets.all().values().sum(cabinet => cabinet.slots) - state.broken_slots.size()
  expect at_risk(tapes).is_empty() or tapes.count((_, tape) => tape.place is :shelved(_)) == slots
  for barcode, tape in tapes {
    expect holds.has(barcode) == (tape.status() is :to_move | :on_cart)
    match holds.get(barcode) else continue {
      :busy => expect tape.is_busy
      :only_copy => expect is_only_copy(tapes, tape)
      :target_blocked if tape.target is some(target) and state.is_broken(target) => {}
      :target_blocked => expect tapes.any((_, other) => {
        other.slot() == tape.target
          and (other.is_busy or is_only_copy(tapes, other) or may_be_last_copy(tapes, other))
      })
      :no_spare_slot => expect tapes.count((_, other) => other.place is not :missing(_)) >= slots
    }
  }

  plan
}

test "any plan is safe, and does all that can be done" (seed: u64) {
  var rng = random.new(seed)
  for _ in 0..20 { _ = checked_plan(random_lab(edit rng)) }
}

// Many of its tapes have no target or copy set, and copies have gone missing from many slots.
fn lab_with_lost_copies(edit rng: random.Rng) -> State {
  var state = random_lab(edit rng)
  for (barcode, tape) in state.tapes.all().to_list() {
    if rng.below(3) == 0 {
      state.tapes.put(barcode, Tape { ..tape, target: none, copy_set: none })
    }
  }

  for slot in all_slots(state) {
    if rng.below(2) == 0 { continue }
    copy_set = Name.of(["lost", "lost", "set0", ""][rng.below(4)])
    state.tapes.insert("lost-{slot}", Tape { place: :missing(slot), copy_set })
  }

  state
}

test "no step picks a tape that may be a last copy, even from where it was parked" (seed: u64) {
  var rng = random.new(seed)
  for _ in 0..20 { _ = checked_plan(lab_with_lost_copies(edit rng)) }
}

test "an unlisted tape is parked where a last copy went missing only if nowhere else is free" {
  var state = lab(1, [2], ["X1 cart", "T1 A-1 A-2"])
  state.tapes.insert("T2", Tape { place: :missing(samples.slot("A-2")), copy_set: "x" })
  expect steps_for(state) == "park X1 A-2" and make_plan(state).holds == [("T1", :target_blocked)]

  state.cabinets.put("B", Cabinet { slots: 1 })
  state.homes.put("X1", "A")
  expect steps_for(state) == "park X1 B-1, pick T1 A-1, place T1 A-2, pick X1 B-1, park X1 A-1"
}

test "a circle with two unlisted tapes in a row is opened, though the spare slot would keep them" {
  var state = lab(1, [3, 2], ["N1 cart", "N2 A-1", "T1 B-1 A-1", "T2 A-3 B-2"])
  state.tapes.insert("T3", Tape { place: :missing(samples.slot("A-3")), copy_set: "x" })
  state.homes.put("N1", "B")
  expect checked_plan(state).holds.is_empty()
}

test "tapes move and are held just as if each broken slot had a busy tape" (seed: u64) {
  var rng = random.new(seed)
  for _ in 0..20 {
    var broken = random_lab(edit rng)
    var blocked = copy broken
    for slot in all_slots(broken) {
      if broken.occupant(slot) is not none or rng.below(2) == 0 { continue }
      broken.broken_slots.put(slot, ())
      blocked.tapes.insert("busy-{slot}", Tape { place: :shelved(slot), is_busy: true })
    }

    expect checked_plan(broken) == checked_plan(blocked)
  }
}

test "a tape whose target is broken makes way for the one that needs its slot" {
  var state = lab(1, [4], ["T1 A-1 A-3", "T2 A-2 A-1"])
  state.broken_slots.put(samples.slot("A-3"), ())
  expect steps_for(state) == "pick T1 A-1, park T1 A-4, pick T2 A-2, place T2 A-1"
  expect make_plan(state).holds == [("T1", :target_blocked)]
}

test "a tape waits on the cart if every slot is broken" {
  var state = lab(1, [1], [each("T1 cart", "T1 cart A-1")])
  state.broken_slots.put(samples.slot("A-1"), ())
  expect steps_for(state) == "" and make_plan(state).holds == [("T1", :no_spare_slot)]
}

test "a circle is turned on the cart, with no spare slot" {
  expect steps_for(lab(2, [3], ["T1 A-1 A-2", "T2 A-2 A-3", "T3 A-3 A-1"]))
    == "pick T1 A-1, pick T2 A-2, place T1 A-2, pick T3 A-3, place T2 A-3, place T3 A-1"
}

test "a swap uses a spare slot if the cart holds one tape, or the two are duplicates" {
  state =
    each(lab(1, [3], ["T1 A-1 A-2", "T2 A-2 A-1"]), lab(9, [3], ["T1 A-1 A-2 x", "T2 A-2 A-1 x"]))
  expect steps_for(state)
    == "pick T1 A-1, park T1 A-3, pick T2 A-2, place T2 A-1, pick T1 A-3, place T1 A-2"
}

test "such a swap isn't begun if there's no spare slot" {
  plan = checked_plan(lab(9, [2], ["T1 A-1 A-2 x", "T2 A-2 A-1 x"]))
  expect plan.steps.is_empty() and plan.holds.size == 2
}

test "two copies may share the cart if a third stays" {
  expect steps_for(lab(2, [3], ["T1 A-1 A-2 x", "T2 A-2 A-1 x", "T3 A-3 - x"]))
    == "pick T1 A-1, pick T2 A-2, place T1 A-2, place T2 A-1"
}

test "a carried tape whose duplicate is missing is put down first, and stays there" {
  state = lab(3, [3], ["T1 cart A-1", "T2 cart A-2 x", "T3 missing - x", "T4 A-2"])
  expect steps_for(state) == "park T2 A-3, place T1 A-1"
}

test "a full cart whose goals are all taken makes room by parking" {
  expect steps_for(lab(1, [3], ["T1 cart A-1", "T2 A-1 A-2"]))
    == "park T1 A-3, pick T2 A-1, place T2 A-2, pick T1 A-3, place T1 A-1"
}

test "an empty laboratory needs no steps" { expect steps_for(State {}) == "" }

// Counts the visits to cabinets.
fn stops(plan: Plan) -> Int {
  var cabinets = plan.steps.map(step => copy step.slot.cabinet)
  cabinets.dedup()
  cabinets.size
}

// The cart holds 8, and there are six cabinets of 48 slots.
fn plan_for(tapes: [Text]) -> Plan { checked_plan(lab(8, [48; 6], tapes.map(line => line[..]))) }

test "tapes go in full loads, each to one cabinet" {
  plan = plan_for(List.filled_by(32, i => "T{i} A-{i + 1} {["B", "C"][i % 2]}-{i + 1}"))
  expect plan.steps.size == 64 and stops(plan) == 8
}

test "tapes for one cabinet are gathered before going there" {
  plan = plan_for(["A", "B", "C", "D", "E"].map(name => "T{name} {name}-1 F-{name[0] - 64}"))
  expect stops(plan) == 6
}

test "two full cabinets are exchanged seven tapes at a stop" {
  tapes = List.filled_by(48, i => "A{i} A-{i + 1} B-{i + 1}")
    + List.filled_by(48, i => "B{i} B-{i + 1} A-{i + 1}")
  plan = plan_for(tapes)
  expect plan.steps.size == 192 and stops(plan) == 15
}

test "swaps of duplicates share their trips to the spare slots" {
  tapes = List.filled_by(48, i => "A{i} A-{i + 1} B-{i + 1} x{i}")
    + List.filled_by(48, i => "B{i} B-{i + 1} A-{i + 1} x{i}")
  plan = plan_for(tapes)
  expect plan.steps.size == 288 and stops(plan) <= 36
}

test "a shuffle of thousands handles each tape once, and beats a stop for each" {
  var state = lab(12, [500; 10], []), rng = random.new(1)
  var places = all_slots(state), targets = all_slots(state)
  rng.shuffle(edit targets)
  for i in 0..4_990 {
    state.tapes.insert("T{i}", Tape { place: :shelved(places[i]), target: targets[i] })
  }

  plan = make_plan(state)
  expect plan.holds.is_empty()
  expect plan.steps.size == 2 * state.tapes.count_by(it => it.status, "to_move")
  expect stops(plan) < 4_990 / 2
}

test "a row of duplicate pairs shifts along with no parking" {
  slots = all_slots(lab(8, [48; 6], []))
  plan = plan_for(List.filled_by(200, i => "T{i} {slots[i]} {slots[i + 1]} x{i / 2}"))
  expect plan.steps.size == 400
}

test "duplicates that swap within their cabinets take one walk to each, whatever the cart" {
  (cabinets, size) = each((2, 201), (2, 206), (6, 201))
  var lines = List<Text>()
  for name in "ABCDEF"[..cabinets].chars {
    for i in 0..200 {
      lines.push("{name}{i} {name}-{i + 1} {name}-{(i ^ 1) + 1} {name}{i / 2}")
    }
  }

  plan = make_plan(lab(each(1, 2, 12), List.filled(cabinets, size), lines.map(line => line[..])))
  expect plan.steps.size == 600 * cabinets and stops(plan) == cabinets and plan.holds.is_empty()
}

// No tape has to change cabinet, and each cabinet has a slot to spare.
fn lab_of_separate_jobs(edit rng: random.Rng) -> State {
  var sizes = List<SlotNumber>()
  for _ in 0..3 { sizes.push(3 + rng.below(7)) }
  var state = lab([1, 2, 3, 12][rng.below(4)], sizes, [])
  for name in ["A", "B", "C"] {
    if rng.below(3) == 0 { state.last_cabinet = name }
    var places = all_slots(state).filter(slot => slot.cabinet == name)
    var targets = copy places
    rng.shuffle(edit places)
    rng.shuffle(edit targets)
    for i in 0..(places.size - 1 - rng.below(2)) / 2 * 2 {
      var tape = Tape { place: :shelved(places[i]), copy_set: Name.of("{name}{i / 2}") }
      if rng.below(5) > 0 { tape.target = targets[i] }
      tape.is_busy = rng.below(12) == 0
      state.tapes.insert("{i}{name}", tape)
    }
  }

  state
}

test "if no tape has to change cabinet, each cabinet is finished in one visit" (seed: u64) {
  var rng = random.new(seed)
  for _ in 0..10 {
    plan = checked_plan(lab_of_separate_jobs(edit rng))
    expect stops(plan) == Set.of(plan.steps.map(step => copy step.slot.cabinet)).size
  }
}

test "tapes that make way stay in their own cabinets" {
  var lines = List<Text>()
  for name in "ABCDEF".chars {
    for number in 1..=100 {
      target = if number <= 20 { "{name}-{number + 50}" } else { "-" }
      lines.push("T{number}{name} {name}-{number} {target}")
    }
  }

  plan = make_plan(lab(each(1, 2, 12), [120; 6], lines.map(line => line[..])))
  expect plan.steps.all(step => step.tape() is some(tape) and tape.ends_with(step.slot.cabinet))
  expect plan.steps.size == 480 and stops(plan) == 6 and plan.holds.is_empty()
}

test "a tape whose cabinet is full doesn't take the room that another's own tapes need" {
  state = lab(2, [1, 3, 2], ["N1 A-1", "N2 B-1", "T1 C-1 A-1", "T2 B-2 B-1"])
  plan = checked_plan(state)
  tapes = replay(state, plan.steps)
  expect plan.holds.is_empty() and tapes["N2"].slot()?.cabinet == "B"
  expect tapes["N1"].slot()?.cabinet is some("B" | "C")
}
