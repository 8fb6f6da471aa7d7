// Whole jobs, in laboratories whose shelves don't match the planner's list and whose operator makes
// mistakes. The service learns the truth only from scans.
import random { Rng }
import server/saved_state
import ./audit
import ./broken
import ./busy
import ./guide { Guide }
import ./model { Slot, Step }
import ./plan
import ./records
import ./samples { all_slots, random_lab }
import ./scan
import ./search
import ./state { State }
import ./upgrade

// `shelves` and `cart` are where the tapes really are.
type World { state: State, shelves: Map<Slot, Text> = Map(), cart: Set<Text> = Set() }

fn World.new(edit rng: Rng) -> World {
  var world = World { state: random_lab(edit rng) }
  world.state.operator = "ann"
  for barcode in world.state.cart() {
    records.set_place(edit world.state.tapes, barcode, :missing(none))
  }

  for (barcode, tape) in world.state.tapes.all().to_list() {
    if tape.place is :shelved(slot) { world.shelves[slot] = barcode }
  }

  for number in 0..rng.below(5) {
    (a, b) = (world.any_slot(edit rng), world.any_slot(edit rng))
    first = world.shelves.swap_remove(a) else "unlisted{number}"
    if rng.below(4) == 0 { continue }  // It has left the building.
    if world.shelves.swap_remove(b) is some(second) { world.shelves[a] = second }
    world.shelves[b] = first
  }

  plan.revise(edit world.state)
  world
}

fn World.any_slot(self, edit rng: Rng) -> Slot {
  slots = all_slots(@state)
  slots[rng.below(slots.size)]
}

fn World.expect_safe(self, before: State) {
  var tx = saved_state.fake_tx("ann", Moment.epoch())
  saved_state.run_rules(before, @state, edit tx)
  expect tx.broken_rule is none and not upgrade.is_outdated(@state)
  expect Set.of(@state.cart()) == @cart and @cart.size <= @state.cart_capacity
  tapes = @state.tapes.all().to_map()
  for barcode in @cart {
    copy_set = tapes.get(barcode)?.copy_set else continue
    expect tapes.any((other, tape) => tape.copy_set == copy_set and not @cart.has(other))
  }
}

fn World.scan_slot(edit self, slot: Slot) {
  before = copy @state
  outcome = scan.record(edit @state, "ann", before.scan_number, slot, @shelves.get(slot))
  if outcome is :picked {
    @cart.add(@shelves.swap_remove(slot) else panic("the slot is empty"))
  }

  @expect_safe(before)
}

fn World.set_busy(edit self, barcode: Str, is_busy: Bool) {
  before = copy @state
  busy.set_mark(edit @state, barcode, is_busy)
  @expect_safe(before)
}

fn World.follow(edit self, step: Step) {
  if step.action is :place(barcode) | :park(barcode) and not @shelves.has(step.slot) {
    expect @cart.has(barcode)
    _ = @cart.swap_remove(barcode)
    @shelves[step.slot] = barcode
  }

  @scan_slot(step.slot)
}

fn World.finish(edit self) {
  for _ in 0..500 { @follow(@state.next_step() else return) }
  panic("the job never ends")
}

fn run_job(edit rng: Rng) {
  var world = World(edit rng)
  for _ in 0..rng.below(40) {
    step = world.state.next_step() else break
    match rng.below(10) {
      0 => world.follow(Step { ..step, slot: world.any_slot(edit rng) })
      1 => if step.action is :pick(barcode) { world.set_busy(barcode, true) }
      else => world.follow(step)
    }
  }

  world.finish()

  // Once every tape is released and every slot is scanned, the records are the truth.
  for barcode in world.state.tapes.all().keys() { world.set_busy(barcode, false) }
  for slot in all_slots(world.state) { world.scan_slot(slot) }
  world.finish()
  for slot in all_slots(world.state) {
    expect world.state.occupant(slot) == world.shelves.get(slot)
  }

  for slot, barcode in world.shelves {
    target = world.state.tapes.get(barcode)?.target else continue
    expect (slot != target) == world.state.holds.has(barcode)
  }

  expect world.cart.is_empty() or world.shelves.size == all_slots(world.state).size
}

test "a job is safe and ends, whatever is on the shelves" (seed: u64) {
  var rng = random.new(seed)
  for _ in 0..3 { run_job(edit rng) }
}

test "following the guide through a search and audits makes the records true" (seed: u64) {
  var rng = random.new(seed)
  var world = World(edit rng)
  for barcode in world.state.tapes.all().keys() { world.set_busy(barcode, false) }
  for slot in all_slots(world.state) {
    if slot.number == 1 { audit.start(edit world.state, slot.cabinet) }
  }

  for barcode in world.state.tapes.all_with_key(it => it.status, "missing").keys() {
    search.start(edit world.state, barcode)
  }

  world.finish()
  for slot in all_slots(world.state) {
    expect world.state.occupant(slot) == world.shelves.get(slot) and not world.state.is_due(slot)
  }
}

test "a job is safe and ends, though slots break just as they're needed" (seed: u64) {
  var rng = random.new(seed)
  var world = World(edit rng)
  for _ in 0..500 {
    step = world.state.next_step() else return
    expect not world.state.is_broken(step.slot)
    if world.state.occupant(step.slot) is none and rng.below(4) == 0 {
      before = copy world.state
      broken.set_mark(edit world.state, step.slot, true)
      world.expect_safe(before)
    } else {
      world.follow(step)
    }
  }

  panic("the job never ends")
}

// Relabels a cartridge just if the guide's words say to.
fn World.take_advice(edit self) {
  step = Guide(@state).step else return
  [barcode, "was", "seen", "in", "both", other, ..] = step.say.words().list() else return
  if @shelves.get(samples.slot(other)) == barcode and @shelves.get(step.slot) == barcode {
    @shelves[step.slot] = "unused{@state.scan_number}"
  }
}

test "an operator who does as told gets to the end, however many cartridges share barcodes" (
  seed: u64,
) {
  var rng = random.new(seed), world = World { state: samples.lab(2, [4, 4], []) }
  world.state.operator = "ann"
  for _ in 0..8 { world.shelves[world.any_slot(edit rng)] = "T{rng.below(3)}" }
  for _ in 0..rng.below(8) { world.scan_slot(world.any_slot(edit rng)) }
  audit.start(edit world.state, "A")
  audit.start(edit world.state, "B")
  for _ in 0..100 {
    world.take_advice()
    world.follow(world.state.next_step() else break)
  }

  expect Guide(world.state).progress is :done
  for slot in all_slots(world.state) {
    expect world.state.occupant(slot) == world.shelves.get(slot)
  }
}

fn run_restless_job(seed: u64) {
  var rng = random.new(seed)
  var world = World(edit rng)
  for _ in 0..500 {
    world.follow(world.state.next_step() else return)
    plan.revise(edit world.state)
  }

  panic("the job never ends")
}

test "a job ends even if its plan is revised after every step" (seed: u64) {
  run_restless_job(seed)
}

test "revisions don't keep undoing a pick" {
  run_restless_job(each(4294901887, 10695211089330645903, 7693, 8998))
}
