// The routes that only read the records.
import error
import json { Json }
import server/http { Request, SignedIn }
import server/verbs { Verbs }
import ./audit { AuditState }
import ./guide { StepView }
import ./model { Finding, Hold, Name, Slot, Status, Tape }
import ./state { database }

pub fn add_routes(edit router: http.Router<Text>) {
  router.read("GET /tapes", list_tapes)
  router.read("GET /tapes/:barcode", show_tape)
  router.read("GET /cabinets/:name", show_cabinet)
  router.read("GET /cabinets/:name/audit", show_audit)
  router.read("GET /plan", list_steps)
  router.read("GET /holds", list_holds)
}

type PageSize = Int where 1 <= it <= 1_000

data TapeView {
  barcode: Text,
  status: Status,
  slot: Slot?,
  missing_from: Slot?,
  target: Slot?,
  copy_set: Name?,
  busy: Bool,
}

TapeView is Json { writes_null = true }

fn TapeView.new(barcode: Str, tape: Tape) -> TapeView {
  TapeView {
    barcode,
    status: tape.status(),
    slot: tape.slot(),
    missing_from: if tape.place is :missing(slot) { slot } else { none },
    target: tape.target,
    copy_set: tape.copy_set,
    busy: tape.is_busy,
  }
}

data WantedTapes is http.Query { status: Status?, from: Text = "", limit: PageSize = 100 }

data TapePage { tapes: List<TapeView>, next: Text? }
TapePage is Json { writes_null = true }

fn list_tapes(_: SignedIn<Text>, request: Request, wanted: WantedTapes) -> TapePage {
  database.read(request, state => {
    page = if wanted.status is some(status) {
      rows = state.tapes.all_with_key(it => it.status, status.name)
      rows.page(wanted.from, wanted.limit, (barcode, tape) => some(TapeView(barcode, tape)))
    } else {
      rows = state.tapes.all()
      rows.page(wanted.from, wanted.limit, (barcode, tape) => some(TapeView(barcode, tape)))
    }

    TapePage { tapes: page.items, next: page.next }
  })
}

fn show_tape(_: SignedIn<Text>, request: Request, barcode: Name) -> TapeView {
  database.read(request, state => TapeView(barcode, error.found(state.tapes.get(barcode))))
}

data SlotView { slot: Slot, tape: Text?, wanted_by: Text?, broken: Bool }
SlotView is Json { writes_null = true }

data CabinetView is Json { slots: List<SlotView> }

fn show_cabinet(_: SignedIn<Text>, request: Request, name: Name) -> CabinetView {
  database.read(request, state => {
    var slots = List<SlotView>()
    for number in 1..=error.found(state.cabinets.get(name)).slots {
      slot = Slot { cabinet: name, number }
      slots.push(SlotView {
        slot,
        tape: state.occupant(slot),
        wanted_by: state.wanted_by(slot),
        broken: state.is_broken(slot),
      })
    }

    CabinetView { slots }
  })
}

data WantedPage is http.Query { from: Text = "", limit: PageSize = 100 }

// A cursor only makes sense within one revision of the plan.
data StepPage { plan_revision: Int, steps: List<StepView>, next: Text? }
StepPage is Json { writes_null = true }

fn list_steps(_: SignedIn<Text>, request: Request, wanted: WantedPage) -> StepPage {
  database.read(request, state => {
    page =
      state.steps.all().page(wanted.from, wanted.limit, (_, step) => some(StepView(state, step)))
    StepPage { plan_revision: state.plan_revision, steps: page.items, next: page.next }
  })
}

data HoldView { barcode: Text, reason: Hold }

data HoldPage { holds: List<HoldView>, next: Text? }
HoldPage is Json { writes_null = true }

fn list_holds(_: SignedIn<Text>, request: Request, wanted: WantedPage) -> HoldPage {
  database.read(request, state => {
    page = state.holds.all()
      .page(wanted.from, wanted.limit, (barcode, reason) => some(HoldView { barcode, reason }))
    HoldPage { holds: page.items, next: page.next }
  })
}

data FindingView { scan_number: Int, operator: Text, slot: Slot, recorded: Text?, seen: Text? }
FindingView is Json { writes_null = true }

fn FindingView.new(scan_number: Int, finding: Finding) -> FindingView {
  Finding { operator, slot, recorded, seen } = finding
  FindingView { scan_number, operator, slot, recorded, seen }
}

data AuditPage { state: AuditState, slots_due: Int, findings: List<FindingView>, next: Text? }
AuditPage is Json { writes_null = true }

fn show_audit(_: SignedIn<Text>, request: Request, name: Name, wanted: WantedPage) -> AuditPage {
  database.read(request, state => {
    page = state.findings.all()
      .under(name)
      .page(wanted.from, wanted.limit, (key, finding) => some(FindingView(key.1, finding)))
    AuditPage {
      state: error.found(audit.latest(state, name)),
      slots_due: state.slots_to_audit(name),
      findings: page.items,
      next: page.next,
    }
  })
}
