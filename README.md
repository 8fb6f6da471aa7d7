# Moving Tapes by Hand

An HTTP service that guides an operator through rearranging a laboratory's tapes with a small cart, one scan at a time. It groups the moves into trips, uses spare slots to open circular swaps, and revises its plan when a tape is misplaced, missing or busy, or a slot breaks. Everything is saved before it's answered, so the next shift carries on from the same step.

## Running it

    stet build
    PLANNER_TOKENS=pat:example-planner-token OPERATOR_TOKENS=ann:example-operator-token tmp/main

Each setting is a list of `name:token` pairs, separated by commas. Use long random tokens. It listens on `HOST` and `PORT` (127.0.0.1:8080), and keeps its data in `DATA` (data/).

The planner describes the job. Here two duplicates have to change places:

    pat() { curl -s -H 'Authorization: Bearer example-planner-token' -X "$1" "127.0.0.1:8080$2" --json "$3"; }
    pat PUT /cart '{"capacity": 8}'
    pat PUT /cabinets/A '{"slots": 3}'
    pat POST /tapes '{"tapes": [
      {"barcode": "T1", "slot": "A-1", "target": "A-2", "copy_set": "run7"},
      {"barcode": "T2", "slot": "A-2", "target": "A-1", "copy_set": "run7"}]}'

The operator takes the cart, and is told "Scan T1 in A-1."

    ann() { curl -s -H 'Authorization: Bearer example-operator-token' -X "$1" "127.0.0.1:8080$2" --json "$3"; }
    ann POST /shift '{}'
    ann POST /scans '{"scan_number": 1, "slot": "A-1", "tape": "T1"}'

The reply says "Put it on the cart.", and its `guide` has the next step, "Park T1 in A-3, and scan it."

## Scanning

A scan says what is in one slot: a barcode, or `null` for nothing. If a tape's label can't be read or isn't a valid barcode, make up a name for it, so that the slot is known to be occupied. One barcode is one cartridge, so that name must be unused. A scan carries the guide's `scan_number`, so one that's sent twice is refused. Send an `Idempotency-Key` header to have a retry get the first reply instead.

| Step | The operator |
|-|-|
| `pick` | Scans the slot, and puts the tape on the cart **only if the outcome is `picked`** |
| `place`, `park` | Puts the tape in the slot, which is its target or a spare one, and scans it. If another tape is there, scans that one instead |
| `check` | Scans a slot whose tape turned up elsewhere, since a missing one may be in it |
| `look` | Scans a slot that's due for an audit or a search, and leaves it as it is |

The other outcomes are `shelved`, `as_recorded` and `revised`. Any slot may be scanned at any time.

If a tape is seen again in the slot that it seemed to have left, while that awaits its check, two cartridges may have its barcode. The check that this adds says so: "T1 was seen in both A-1 and A-2. If each still has one, label the one in A-2 with an unused name. Scan whatever is in A-2." It keeps those words through revisions, shifts and restarts. An older build refuses to open data that has a check which this one added.

Release a busy tape only once it's back in its slot. The records take it to be there, so its duplicate may be picked next.

## Renamed tapes

A tape with a made-up name may be the last copy of its data. So a tape with no target and no copy set isn't moved from a slot that another went missing from, while that one has a copy set whose tapes are all missing. A tape that needs the slot moves as if a busy one were there, and is held as `target_blocked`.

To free the slot, scan a tape of that copy set into a slot, write off the one that went missing from it, or give the renamed tape a target. A renamed tape has no other protection until the planner gives it a copy set.

## Making way

A tape with no target is moved only if another needs its slot. It ends in another cabinet only if the plan leaves no empty, unbroken slot in its own. The plan remembers where it set out from, so that also holds if it's revised on the way. An older build refuses to open data whose plan has moved such a tape, until that's revised.

## Audits and searches

Each of these makes slots *due*, and any later scan of a slot clears it for both. The plan first puts down any carried last copy, with the checks before that. Then come the search's looks, the other moves and checks, and the audits' looks. A look or a check is left out if an earlier step scans its slot. A look that's taken in turn and matches the records leaves the rest of the plan alone, and scanning its slot out of turn revises the plan.

An **audit** has every slot of one cabinet scanned, and ends once none is due. It's then `finished`, or `incomplete` if it skipped a broken slot. Until then the job isn't `done`, and a slot that's added, or that a list puts a new tape in, becomes due. A busy tape's slot gets no audit look until the tape is released, and seeing it empty doesn't count. When there's no step, the guide's `awaits_release` names the busy tape in the first due slot that has one, by cabinet name and slot number. Each `revised` scan in the cabinet is a finding, `{scan_number, operator, slot, recorded, seen}`. Several cabinets may be audited at once.

A **search** is for one missing tape. It looks in the slot that the tape went missing from and the two on each side, nearest first, and then in every slot that was recorded as empty or as a busy tape's when it began. The guide's `searching_for` names the tape until it turns up or is written off, the search is cancelled, or no slot is due.

Both last through shifts and restarts, as do findings. Older data opens with neither. An older build refuses to open data that has had an audit or a search.

## Broken slots

Anyone can mark a slot as broken, unless a tape is recorded in it. It's then out of the job: no step names it, it isn't a spare slot, and it loses its check and stops being due. It doesn't become due while it's broken, and clearing the mark brings neither back.

It may still be a target. That tape moves as if a busy one were there, and is held as `target_blocked`. A list that puts a new tape in a broken slot is refused whole, with 409 `slot_broken`. The slot can still be scanned, and seeing a tape there clears the mark, as does cutting the slot from its cabinet.

An audit doesn't wait for a broken slot, but ends as `incomplete` if it never saw it. To have it end as `finished`, scan that slot while the audit is still open.

Marks last through restarts, and older data opens with none. An older build refuses to open data that has a mark, or a cabinet whose latest audit skipped a slot.

## Writing off a tape

A planner can write off a missing tape, and it's then gone: it isn't shown, counted as a copy or counted toward the limit, and `found` doesn't know it. A list with any entry for its barcode is refused whole, with 409 `written_off`. If it turns up, scan it into a slot. It returns as an unlisted tape does, with no target, copy set or busy mark, and lists may then name it again.

Write-offs last through a restart. Data that was saved before they were remembered opens with none, so a list can still bring back a tape that was written off then. A build from that time refuses to open data that has a write-off.

## Routes

| Route | Who | What it does |
|-|-|-|
| `PUT /cart` `{capacity}` | Planner | Sets the cart's size |
| `PUT /cabinets/:name` `{slots}` | Planner | Adds or resizes a cabinet. Its slots are `name-1` and up |
| `POST /tapes` `{tapes: [{barcode, slot, target, copy_set}]}` | Planner | Adds or updates tapes, all or none. A field that's left out is kept, and `null` clears a target or a copy set. A new tape needs its `slot`, or `null` if it's missing |
| `DELETE /tapes/:barcode` | Planner | Writes off a missing tape |
| `POST /cabinets/:name/audit`, `DELETE` there | Planner | Starts or cancels an audit, or gets 409 `audit_open` or `no_audit` |
| `POST /tapes/:barcode/search` | Anyone | Starts a search in place of any other, or gets 409 `not_missing` |
| `DELETE /search` | Anyone | Cancels it, or gets 409 `no_search` |
| `POST /shift` `{take_over}` | Anyone | Takes the cart. With `"take_over": true`, even from someone who didn't end their shift |
| `DELETE /shift` | On shift | Hands the cart over, as it is |
| `POST /scans` `{scan_number, slot, tape}` | On shift | Records a scan |
| `POST /tapes/:barcode/lost` | On shift | Reports that a tape isn't on the cart after all |
| `POST /tapes/:barcode/found` | On shift | Puts a loose tape on the cart. If that's refused, do as the message says, which is usually to scan it into an empty slot |
| `PUT /tapes/:barcode/busy` `{busy}` | Anyone | Marks a tape as in use, or releases it. A mark that it already has changes nothing, not even `plan_revision` |
| `PUT /slots/:slot/broken` `{broken}` | Anyone | Marks a slot as broken, or clears the mark. Marking one that holds a tape gets 409 `slot_in_use`. Repeating a mark changes nothing |
| `GET /guide` | Anyone | The next step, the cart's contents, `searching_for`, `awaits_release`, and `progress`: `working`, `waiting` for held or missing tapes or an open audit, or `done` |
| `GET /plan` | Anyone | The steps still to take |
| `GET /holds` | Anyone | The tapes that the plan can't finish, and why: `busy`, `only_copy`, `target_blocked` or `no_spare_slot` |
| `GET /tapes`, `GET /tapes/:barcode` | Anyone | Where tapes are. `?status=` is `settled`, `to_move`, `on_cart` or `missing` |
| `GET /cabinets/:name` | Anyone | What each slot holds, which tape wants it, and whether it's `broken` |
| `GET /cabinets/:name/audit` | Anyone | The latest audit's `state` (`open`, `finished`, `incomplete` or `cancelled`), `slots_due` and `findings`, or 404 |

"Anyone" is any planner or operator, and only `GET /healthz` needs no token. The lists of steps, holds, tapes and findings take `?limit=` (up to 1,000) and `?from=`, which is the last page's `next`. A `from` that isn't such a cursor gives the first page. Start the plan's pages again if its `plan_revision` changes. An error has a code in `error`, a `message`, and sometimes the `field` at fault.

It takes up to 50,000 slots and a cart of 200. A planner can add tapes up to 50,000, and scans may turn up more. Revising the plan takes about 30 ms for 3,000 tapes, and from half a second to a few seconds at the limit. A mark that changes a tape or a slot revises it, and each revision saves the whole plan, so at the limit an unbroken run of them can take about 3 GB of disk.

## What's proved, and what isn't

These are about the records, which are only as true as the planner's list and the scans. They take each barcode to be one cartridge. A busy tape counts as being in its slot, even while it's away in a drive. The proofs trust the library's store. They start from a new server and show that every change keeps the rules, so they say less about data that was saved by anything else.

**Proved for every route:**
- Every tape has one place: a slot, the cart, or missing. No two tapes share a slot or a target, and every such slot exists.
- Only a missing tape can leave the records, and it's remembered as written off. It returns only when the operator on shift scans it in a slot.
- Only the operator on shift changes a known tape's place.
- The cart is never overfilled, and a busy tape never goes on it.
- A tape in a copy set goes on the cart only while another copy is in a slot. The cart never has a whole set, though the copy that's off it may be a missing one. A tape with no copy set has no such protection.
- No step of the plan picks a tape with no target and no copy set from a slot that another went missing from, while all of that one's copy set is missing.
- Every step of the plan is safe once those before it are done. It puts a tape only in an empty slot. It picks one only from the slot that it's in, and only if it isn't busy, the cart has room, and another of its copy set stays in a slot.
- No tape is recorded in a broken slot, and no step names one. A broken slot awaits no check and isn't due.
- A slot that's added during an audit becomes due, and a due slot can't be cut from its cabinet.
- A slot stays due for an audit until there's a scan in its cabinet, the audit is cancelled, or the slot is marked broken. A broken one counts as skipped, until there's a scan in its cabinet, it's cut, or it becomes due again.
- A search is under way only while its tape is missing. Every look in the plan is in a due slot that no earlier step scans.

A planner's edits and a loose tape keep those rules because each is checked, and refused if it wouldn't.

The next two lists are proved of the code that the routes call. That each route hands it the request and sends back its answer is only tested. A full disk, or running out of time or memory, can still refuse any change.

**Proved of a scan:**
- It's accepted exactly when it's from the operator on shift, with the right number and a real slot, whichever valid barcode it has. It then uses up its number, and no rule refuses to save it.
- Neither it nor the revision of the plan panics, short of a 64-bit counter running out or one of the library's own checks failing.
- The scanned tape is recorded on the cart if the outcome is `picked`, and otherwise in the slot. Any other tape that was recorded in that slot becomes missing, except a busy one whose slot is seen empty.
- Every other tape keeps its place, and every tape keeps its target, copy set and busy mark. No write-off ends but the scanned tape's.
- It clears its slot's broken mark exactly when it sees a tape, and changes no other slot's.
- It counts toward an audit for its own slot and no other. Seeing a busy tape's slot empty doesn't count.
- The outcome is `picked` or `shelved` exactly when it's the move that was asked for, and the rest of the plan then stays as it was. It's `as_recorded` exactly when no tape's record changes.

**Also proved:**
- The guide has the cart's exact contents and the plan's first step. Beginning or ending a shift changes nothing but who has the cart.
- The guide says `done` exactly when there's no step, no hold, no missing tape and no open audit. That every tape is then in its target, and the cart empty, is only tested.
- The guide has an `awaits_release` exactly when there's no step and a busy tape's slot is due for an audit. It names such a tape.
- An audit begins with its cabinet's broken slots skipped and all the others due. It's `finished` only if none is due or skipped, and it wasn't cancelled.
- Starting or cancelling an audit or a search changes no tape's record.
- Reporting a tape lost or found changes only that tape's place, and no other tape.
- Marking a tape busy, or releasing it, changes only that mark, and no other tape. Repeating it leaves the records and the plan exactly as they were.
- Marking a slot as broken, or clearing the mark, changes no tape's record and no other slot's mark. It's refused only for an unknown slot, or for marking one that holds a tape. A repeat changes nothing, and clearing a mark adds no check and makes nothing due.
- Every slot, target and copy set in an accepted list is recorded. A list changes a known tape's target or copy set only to what that tape's entry gives.

**Checked on every change as well,** in case the saved data came from elsewhere: the next instruction is safe and isn't for a broken slot, no two tapes share a slot or a target, and the cart doesn't have a whole set. A change that fails isn't saved.

**Only tested:**
- That planning ends, that it gets the job done, and that every tape it leaves out of place is held for a true reason. An empty plan would be safe too. Generated laboratories show that jobs end, even with disordered shelves and a careless operator. If cartridges share a barcode, that takes an operator who relabels one when a check says to. Trips are grouped by rules of thumb, so they aren't the shortest possible.
- That with a cart of 2 or more, every circle of three or more tapes that may move is finished with no spare slot, and the guide's own moves never leave a swap that it can't finish. Generated jobs try that with revisions, busy tapes and broken slots on the way.
- That cabinets that each have a spare slot are finished one at a time if no tape has to change cabinet, and that a tape that makes way stays in its own cabinet if there's room.
- That the slot of a renamed tape is freed as described, and that starting the server revises an older build's plan if it would pick one or lead to a dead end.
- That a carried tape with no copy left in a slot is put down before any other move, if a slot is free.
- That the routes show what's stored, that a planner's valid edit is accepted, that a cabinet or the cart gets its new size, and that the right slots get a `check`. Random requests compare the server with a plain version of the records.
- Which slots a search makes due and when they're cleared, that a newly listed tape's slot becomes due, that due slots get their looks and in what order, when a look revises the plan, and an audit's findings. The plain version covers these too.
- That tapes move and are held just as if each broken slot had a busy tape, and that resizing a cabinet keeps its other slots' marks.
- That a `waiting` job always has a held, missing or awaited tape to show for it, and that `awaits_release` is the first in order.
- The words that the operator is shown, and which refusal a list gets.
- Sign-in, and recovery from crashes and retries.

## The code

src/state.stet has the stored data and its rules, src/scan.stet says what a scan does, and src/planning/ makes the plan, starting from route.stet. For the proofs, src/safety.stet says what sound records are, and src/replay.stet what a safe plan is.
