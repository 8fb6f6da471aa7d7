// The things that the laboratory talks about.
import json { Json }

const name_characters = ascii_set_where(c => c is 'A'..='Z' | 'a'..='z' | '0'..='9' | '-' | '_')

// Names go in paths and in spoken instructions, so they have no spaces or punctuation.
pub type Name = Text
  where 1 <= it.size <= 64 and it.bytes.all(c => name_characters.has(c)),
    "must be 1 to 64 letters, digits, - or _"

pub type SlotNumber = Int where 1 <= it <= max_slots

// The most slots that all the cabinets may have together.
pub const max_slots = 50_000

// The most tapes that a planner may list, including the missing ones. Scans may turn up more.
pub const max_tapes = 50_000

// How many tapes the cart holds.
pub type Capacity = Int where 1 <= it <= 200

// Its slots are numbered from 1.
pub data Cabinet { slots: SlotNumber }

// A slot is written as it is on its label, such as A-17.
pub data Slot { cabinet: Name, number: SlotNumber }

pub Slot is Ordered

pub Slot is Shown {
  fn text(self) -> Text { "{@cabinet}-{@number}" }
}

pub Slot is FromText {
  misfit = "must be a slot, such as A-17"

  fn read(text: Str) -> Slot? {
    (cabinet, digits) = text.cut_last('-')
    number = try (try digits).to_int()
    Slot { cabinet: try Name.of(cabinet), number: try SlotNumber.of(number) }
  }
}

// Where a tape is recorded as being. A missing tape keeps the slot that it vanished from, if any.
pub type Place = shelved(Slot) | on_cart | missing(Slot?)

pub data Tape {
  place: Place,
  target: Slot? = none,    // A tape with no target may be in any slot that no other tape needs.
  copy_set: Name? = none,  // Tapes with the same one duplicate each other.
  is_busy: Bool = false,   // It's in use. It keeps its slot, though it may be away in a drive.
}

pub type Status = settled | to_move | on_cart | missing
pub Status is Json

pub fn Tape.slot(self) -> Slot? {
  if @place is :shelved(slot) { slot } else { none }
}

pub fn Tape.status(self) -> Status {
  claim (result is :on_cart) == (@place is :on_cart)
  claim (result is :missing) == (@place is :missing(_))

  match @place {
    :shelved(slot) => if @target is some(target) and target != slot { :to_move } else { :settled }
    :on_cart => :on_cart
    :missing(_) => :missing
  }
}

test "a slot's label reads back" (slot: Slot) { expect Slot.read("{slot}") == slot }

expect Slot.read("hall-2-17") == Slot { cabinet: "hall-2", number: 17 }

test "a label needs a cabinet and a number" {
  expect Slot.read(each("", "A", "A-", "-1", "A-0", "A-x", "A B-1", "A-50001")) is none
}

// A move holds a barcode. A tape is placed in its target, and parked in any other slot. A check
// looks in a slot that's thought to be empty, and a look in one that's due for an audit or a
// search.
pub type Action = pick(Text) | place(Text) | park(Text) | check | look

pub data Step { action: Action, slot: Slot }

// Why a plan doesn't get a tape to its target, or off the cart.
pub type Hold =
  | busy
  | only_copy       // It's alone in its copy set, or the others are missing.
  | target_blocked  // Its target is broken, or the tape that's in it can't be moved.
  | no_spare_slot

pub Hold is Json

pub fn Step.tape(self) -> Text? {
  match @action {
    :pick(barcode) | :place(barcode) | :park(barcode) => barcode
    :check | :look => none
  }
}

// Why a slot awaits a check. `strays` is the saved name for the tapes that were recorded in it, and
// turned up elsewhere. There's more than one only if a planner has listed another there since.
pub data Doubt { strays: List<Text> = [], repeat: Repeat? = none }

pub fn Doubt.is_about(self, barcode: Str) -> Bool { @strays.has(barcode) }

// The barcode was seen again in a slot that it seemed to have left, so two cartridges may have it.
pub data Repeat { barcode: Text, slot: Slot }

pub data Audit { is_cancelled: Bool = false }

// A scan during an audit that didn't match the records. Each barcode is none for an empty slot.
pub data Finding { operator: Text, slot: Slot, recorded: Text?, seen: Text? }
