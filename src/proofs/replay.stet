part of replay

pub proof fn one_more_step(rows: Rows, capacity: Int, steps: [Step], step: Step) {
  claim identical(after_steps(rows, steps + [step]), after_step(after_steps(rows, steps), step))
  claim are_safe(rows, capacity, steps + [step])
    == (are_safe(rows, capacity, steps) and is_safe(after_steps(rows, steps), capacity, step))

  spec (before, after) = (after_steps(rows, steps), after_steps(rows, steps + [step]))
  claim if step.tape() is some(barcode) {
    load(after) == load(before) - load_of(before.get(barcode)) + load_of(after.get(barcode))
  }

  if step.tape() is some(barcode) { safety.load_after_edit(before, after, barcode) }
}

pub proof fn first_and_rest(rows: Rows, capacity: Int, steps: [Step]) {
  require steps.size > 0

  spec next = after_step(rows, steps[0])
  claim identical(after_steps(rows, steps), after_steps(next, steps[1..]))
  claim are_safe(rows, capacity, steps)
    == (is_safe(rows, capacity, steps[0]) and are_safe(next, capacity, steps[1..]))

  if steps.size > 1 { first_and_rest(rows, capacity, steps[..steps.size - 1]) }
}

proof fn order_of_rows_is_ignored_once(a: Rows, b: Rows, capacity: Int, step: Step) {
  require safety.are_same(a, b)
  claim safety.are_same(after_step(a, step), after_step(b, step))
  claim if is_safe(a, capacity, step) { is_safe(b, capacity, step) }

  safety.load_after_edit(a, b, "")
}

pub proof fn order_of_rows_is_ignored(a: Rows, b: Rows, capacity: Int, steps: [Step]) {
  require safety.are_same(a, b)
  claim safety.are_same(after_steps(a, steps), after_steps(b, steps))
  claim if are_safe(a, capacity, steps) { are_safe(b, capacity, steps) }

  if steps.last() is some(last) {
    earlier = steps[..steps.size - 1]
    order_of_rows_is_ignored(a, b, capacity, earlier)
    order_of_rows_is_ignored_once(after_steps(a, earlier), after_steps(b, earlier), capacity, last)
  }
}

pub spec fn moves_in(steps: [Step]) -> [Step] {
  steps.filter(step => step.action is not :check | :look)
}

pub proof fn checks_are_ignored(rows: Rows, capacity: Int, steps: [Step]) {
  claim identical(after_steps(rows, steps), after_steps(rows, moves_in(steps)))
  claim are_safe(rows, capacity, steps) == are_safe(rows, capacity, moves_in(steps))

  if steps.last() is some(last) {
    earlier = steps[..steps.size - 1]
    checks_are_ignored(rows, capacity, earlier)
  }
}

pub proof fn rest_is_safe(before: Rows, after: Rows, capacity: Int, steps: [Step]) {
  require steps.size > 0
  claim if are_safe(before, capacity, steps) { is_safe(before, capacity, steps[0]) }
  claim if are_safe(before, capacity, steps)
      and safety.are_same(after_step(before, steps[0]), after) {
    are_safe(after, capacity, steps[1..])
  }

  first_and_rest(before, capacity, steps)
  next = after_step(before, steps[0])
  if safety.are_same(next, after) { order_of_rows_is_ignored(next, after, capacity, steps[1..]) }
}

proof fn load_stays_within(rows: Rows, capacity: Int, steps: [Step]) {
  require are_safe(rows, capacity, steps), load(rows) <= capacity
  claim load(after_steps(rows, steps)) <= capacity

  if steps.last() is some(last) {
    load_stays_within(rows, capacity, steps[..steps.size - 1])
    one_more_step(rows, capacity, steps[..steps.size - 1], last)
  }
}

pub proof fn later_looks_stay_due(before: State, after: State, steps: [Step]) {
  require steps.size > 0
  require every slot: Slot {
    if slot != steps[0].slot and safety.is_due(before, slot) { safety.is_due(after, slot) }
  }

  claim if looks_are_due(before, steps) { looks_are_due(after, steps[1..]) }
}
