// A plain version of the records, written from README.md and NOTES.md, which main.tests compares
// with the server. It has no planner and no indexes. Each change returns whether it's accepted.

// A place is a slot's label, "cart" or "missing".
pub data PlainTape { place: Text, target: Text? = none, copy_set: Text? = none, busy: Bool = false }

pub data PlainLab {
  capacity: Int = 1,
  slots: Set<Text> = Set(),
  slots_to_check: Set<Text> = Set(),
  tapes: Map<Text, PlainTape> = Map(),
  written_off: Set<Text> = Set(),
}

pub fn PlainLab.tapes_in(self, place: Str) -> List<Text> {
  @tapes.keys().filter(barcode => @tapes[barcode].place == place).sorted()
}

fn PlainLab.move(edit self, barcode: Str, place: Str) {
  @tapes.get_or_insert(barcode, PlainTape { place }).place = place
}

pub fn PlainLab.load(edit self, barcode: Str) -> Bool {
  tape = @tapes.get(barcode) else return false
  if tape.place == "cart" or tape.busy or @tapes_in("cart").size >= @capacity { return false }
  leaves_a_copy = @tapes.any((name, other) => {
    name != barcode and other.copy_set == tape.copy_set and @slots.has(other.place)
  })

  if tape.copy_set is not none and not leaves_a_copy { return false }
  @move(barcode, "cart")
  true
}

pub fn PlainLab.load_stray(edit self, barcode: Str) -> Bool {
  former = copy @tapes.get(barcode)?.place else return false
  if not @load(barcode) { return false }
  if @slots.has(former) { @slots_to_check.add(former) }
  true
}

pub fn PlainLab.unload(edit self, barcode: Str, place: Str) -> Bool {
  if not @tapes_in("cart").has(barcode) { return false }
  @move(barcode, place)
  true
}

pub fn PlainLab.see(edit self, slot: Str, seen: Text?) -> Bool {
  if not @slots.has(slot) { return false }
  for barcode in @tapes_in(slot) {
    if seen is not none or not @tapes[barcode].busy { @move(barcode, "missing") }
  }

  _ = @slots_to_check.swap_remove(slot)
  barcode = seen else return true
  if @tapes.get(barcode) is some(tape) and @slots.has(tape.place) {
    @slots_to_check.add(tape.place)
  }

  _ = @written_off.swap_remove(barcode)
  @move(barcode, slot)
  true
}

pub fn PlainLab.write_off(edit self, barcode: Str) -> Bool {
  @tapes_in("missing").has(barcode) and @try_edit(edited => {
    _ = edited.tapes.swap_remove(barcode)
    edited.written_off.add(barcode)
  })
}

pub fn PlainLab.set_busy(edit self, barcode: Str, busy: Bool) -> Bool {
  edit tape = @tapes.get(barcode) else return false
  if busy and tape.place == "cart" { return false }
  tape.busy = busy
  true
}

// A planner's edit is accepted if the records still make sense after it.
pub fn PlainLab.try_edit(edit self, make_edit: fn(edit PlainLab)) -> Bool {
  var edited = copy self
  make_edit(edit edited)
  if not edited.makes_sense() { return false }
  self = edited
  true
}

fn PlainLab.makes_sense(self) -> Bool {
  for barcode, tape in @tapes {
    if @written_off.has(barcode) { return false }
    others = @tapes.keys().filter(name => name != barcode).map(name => copy @tapes[name])
    if tape.target is some(target) {
      if not @slots.has(target) or others.any(other => other.target == target) { return false }
    }

    if tape.place == "cart" {
      has_copy = others.any(other => other.copy_set == tape.copy_set and other.place != "cart")
      if tape.copy_set is not none and not has_copy { return false }
    } else if tape.place != "missing" {
      if not @slots.has(tape.place) or others.any(other => other.place == tape.place) {
        return false
      }
    }
  }

  @tapes_in("cart").size <= @capacity and @slots.has_all(@slots_to_check)
}

pub data PlainStep { action: Text, tape: Text?, slot: Text }

// Follows a plan, expecting each step to be safe. Returns the tapes that it leaves out of place.
pub fn PlainLab.left_undone_by(self, steps: [PlainStep]) -> List<Text> {
  var lab = copy self
  for step in steps {
    expect lab.slots.has(step.slot)
    expect lab.slots_to_check.has(step.slot) == (step.action == "check")
    _ = lab.slots_to_check.swap_remove(step.slot)
    barcode = step.tape else continue
    if step.action == "pick" {
      expect lab.tapes_in(step.slot) == [barcode]
      expect lab.load(barcode)
    } else {
      expect lab.tapes_in(step.slot).is_empty()
      expect lab.unload(barcode, step.slot)
    }
  }

  expect lab.slots_to_check.is_empty()
  lab.tapes.retain((_, tape) => {
    tape.place == "cart"
      or (tape.place != "missing" and tape.place != (tape.target else tape.place))
  })

  lab.tapes.keys().sorted()
}
