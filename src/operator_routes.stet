// The routes that an operator's scanner calls.
import error
import json { Json }
import server/http { Request, Response, SignedIn }
import server/verbs { Verbs }
import ./broken
import ./busy
import ./guide { Guide }
import ./loose
import ./model { Name, Slot }
import ./replies { guide_after }
import ./scan
import ./search
import ./shift
import ./state { database, LoadRefusal, State }

pub fn add_routes(edit router: http.Router<Text>) {
  router.read("GET /guide", show_guide)
  router.write("POST /shift", begin_shift)
  router.write("DELETE /shift", end_shift)
  router.write("POST /scans", record_scan)
  router.write("POST /tapes/:barcode/found", report_found)
  router.write("POST /tapes/:barcode/lost", report_lost)
  router.write("PUT /tapes/:barcode/busy", set_busy)
  router.write("PUT /slots/:slot/broken", set_broken)
  router.write("POST /tapes/:barcode/search", start_search)
  router.write("DELETE /search", cancel_search)
}

fn show_guide(_: SignedIn<Text>, request: Request) -> Guide {
  database.read(request, state => Guide(state))
}

data NewShift is Json { take_over: Bool = false }

fn begin_shift(caller: SignedIn<Text>, request: Request, new: NewShift) -> Response {
  guide_after(
    caller,
    request,
    (state, operator) => shift.begin(edit state, operator, new.take_over),
  )
}

fn end_shift(caller: SignedIn<Text>, request: Request) -> Response {
  guide_after(caller, request, (state, operator) => shift.end(edit state, operator))
}

// An empty slot is an explicit null, so that a forgotten field can't make a tape go missing.
data Scan is Json { scan_number: Int, slot: Slot, tape: Name?? }

data ScanReply is Json { outcome: scan.Outcome, say: Text, guide: Guide }

fn record_scan(caller: SignedIn<Text>, request: Request, sent: Scan) -> Response {
  seen = error.check_field("tape", sent.tape, "is needed, or null for an empty slot")
  database.write(request, caller, (state, tx) => {
    outcome = scan.record(edit state, tx.user_id, sent.scan_number, sent.slot, seen)
    http.json_of(200, ScanReply { outcome, say: outcome.say, guide: Guide(state) })
  })
}

fn report_found(caller: SignedIn<Text>, request: Request, barcode: Name) -> Response {
  guide_after(caller, request, (state, operator) => {
    shift.check_has_cart(state, operator)
    loose.report_found(edit state, barcode) catch refusal {
      fail refused_loose_tape(state, refusal)
    }
  })
}

fn refused_loose_tape(state: State, refusal: LoadRefusal) -> error.Error {
  match refusal {
    :already_on_cart => error.conflict("That tape belongs on the cart.", code: "{refusal}")
    :busy => error.conflict("That tape is in use. Leave it where it is.", code: "{refusal}")
    :unknown_tape | :cart_full | :last_copy if state.broken_slots.size() > 0 => error.conflict(
      "Keep that tape off the cart. Put it in an empty slot that isn't broken, and scan it.",
      code: "{refusal}",
    )
    :unknown_tape | :cart_full | :last_copy => error.conflict(
      "Keep that tape off the cart. Put it in an empty slot, and scan it.",
      code: "{refusal}",
    )
  }
}

fn report_lost(caller: SignedIn<Text>, request: Request, barcode: Name) -> Response {
  guide_after(caller, request, (state, operator) => {
    shift.check_has_cart(state, operator)
    loose.report_lost(edit state, barcode)
  })
}

data Busy is Json { busy: Bool }

// This needs no shift, so that whatever runs the drives can call it too.
fn set_busy(caller: SignedIn<Text>, request: Request, barcode: Name, sent: Busy) -> Response {
  guide_after(caller, request, (state, _) => busy.set_mark(edit state, barcode, sent.busy))
}

data Broken is Json { broken: Bool }

fn set_broken(caller: SignedIn<Text>, request: Request, slot: Slot, sent: Broken) -> Response {
  guide_after(caller, request, (state, _) => broken.set_mark(edit state, slot, sent.broken))
}

fn start_search(caller: SignedIn<Text>, request: Request, barcode: Name) -> Response {
  guide_after(caller, request, (state, _) => search.start(edit state, barcode))
}

fn cancel_search(caller: SignedIn<Text>, request: Request) -> Response {
  guide_after(caller, request, (state, _) => search.cancel(edit state))
}
