# Moving Tapes by Hand

A laboratory has to rearrange thousands of data tapes among nearly full cabinets, by hand and with one small cart. This HTTP service tells the operator what to do, one barcode scan at a time.

A **planner** lists the slot that each tape is in, and the *target* slot that it belongs in. Tapes that duplicate each other are given the same *copy set*, and the cart never carries a whole one. An **operator** then takes the cart for a shift, and follows the *guide*, which always has the next step. There is one cart, so one operator works at a time.

The service groups the moves into trips, and uses spare slots to open circular swaps. It revises its plan when a tape is misplaced or missing, when one is *busy* in a drive, or when a slot breaks. A tape that it can't get to its target is *held*, with a reason. Every change is saved before it's answered, so the next shift carries on from the same step.

## Running a job

Build the server, and start it with one planner, one operator and an empty folder for its data. Run all of these commands in one shell.

    stet build
    export PLANNER_TOKENS=pat:example-planner-token OPERATOR_TOKENS=ann:example-operator-token
    DATA=$(mktemp -d) tmp/main &
    curl -s --retry 10 --retry-connrefused -w '\n' 127.0.0.1:8080/healthz

These functions send a request as Pat, the planner, or as Ann, the operator.

    send() { curl -s -w '\n' -H "Authorization: Bearer $1" -X "$2" "127.0.0.1:8080$3" --json "$4"; }
    pat() { send example-planner-token "$@"; }
    ann() { send example-operator-token "$@"; }

Pat describes the job. Here two duplicates have to change places, in a cabinet that has one spare slot.

    pat PUT /cart '{"capacity": 8}'
    pat PUT /cabinets/A '{"slots": 3}'
    pat POST /tapes '{"tapes": [
      {"barcode": "T1", "slot": "A-1", "target": "A-2", "copy_set": "run7"},
      {"barcode": "T2", "slot": "A-2", "target": "A-1", "copy_set": "run7"}]}'

Ann takes the cart, and the reply tells her "Scan T1 in A-1."

    ann POST /shift '{}'

She makes that scan. The reply says "Put it on the cart.", and its `guide` has the next step, "Park T1 in A-3, and scan it."

    ann POST /scans '{"scan_number": 1, "slot": "A-1", "tape": "T1"}'

The two can't be on the cart together, so T1 waits in A-3 while she moves T2. She then fetches it, and puts it in its target.

    ann POST /scans '{"scan_number": 2, "slot": "A-3", "tape": "T1"}'
    ann POST /scans '{"scan_number": 3, "slot": "A-2", "tape": "T2"}'
    ann POST /scans '{"scan_number": 4, "slot": "A-1", "tape": "T2"}'
    ann POST /scans '{"scan_number": 5, "slot": "A-3", "tape": "T1"}'
    ann POST /scans '{"scan_number": 6, "slot": "A-2", "tape": "T1"}'

The last reply's guide has `"progress":"done"`, so the server can be stopped.

    kill $!

For real use, choose long random tokens. Each of the two settings is a list of `name:token` pairs, separated by commas. The server listens on `HOST` and `PORT`, which default to 127.0.0.1 and 8080. It keeps its data in the folder `DATA`, which defaults to data/.

## Scanning

A scan says what is in one slot: a barcode, or `null` for nothing. If a tape's label can't be read or isn't a valid barcode, make up a name for it, so that the slot is known to be occupied. One barcode is one cartridge, so that name must be unused. A scan carries the guide's `scan_number`, so one that's sent twice is refused. Send an `Idempotency-Key` header to have a retry get the first reply instead.

| Step | The operator |
|-|-|
| `pick` | Scans the slot, and puts the tape on the cart **only if the outcome is `picked`** |
| `place`, `park` | Puts the tape in the slot, which is its target or a spare one, and scans it. If another tape is there, scans that one instead |
| `check` | Scans a slot whose tape turned up elsewhere, since a missing one may be in it |
| `look` | Scans a slot that's due for an audit or a search, and leaves it as it is |

The outcome is `picked` or `shelved` if the scan was the move that the guide asked for. Otherwise it's `as_recorded` if it matches the records, and `revised` if it changed them and the plan. Any slot may be scanned at any time.

If a tape is seen again in the slot that it seemed to have left, while that awaits its check, two cartridges may have its barcode. The check that this adds says so: "T1 was seen in both A-1 and A-2. If each still has one, label the one in A-2 with an unused name. Scan whatever is in A-2." It keeps those words through revisions, shifts and restarts.

A tape that's come across outside any slot is *loose*. The operator reports it as `found` to put it on the cart, and reports a tape that has gone from the cart as `lost`.

Release a busy tape only once it's back in its slot. The records take it to be there, even if the slot was last scanned as empty, so its duplicate may be picked next.

## Renamed tapes

A tape that was given a made-up name is *renamed*, and may be the last copy of its data. So a tape with no target and no copy set isn't moved from a slot that another went missing from, while that one has a copy set whose tapes are all missing. A tape that needs the slot moves as if a busy one were there, and is held as `target_blocked`.

To free the slot, scan a tape of that copy set into a slot, write off the one that went missing from it, or give the renamed tape a target. A renamed tape has no other protection until the planner gives it a copy set.

## Making way

A tape with no target is moved only if another needs its slot. Its *own cabinet* is the one that it set out from, and it ends in another only if the plan leaves no empty, unbroken slot there. That also holds if the plan is revised on the way.

## Audits and searches

Each of these makes slots *due*, and any later scan of a slot clears it for both. The plan first puts down any carried last copy, with the checks before that. Then come the search's looks, the other moves and checks, and the audits' looks. A look or a check is left out if an earlier step scans its slot. A look that's taken in turn and matches the records leaves the rest of the plan alone, and scanning its slot out of turn revises the plan.

An **audit** has every slot of one cabinet scanned, and ends once none is due. It's then `finished`, or `incomplete` if it skipped a broken slot. Until then the job isn't `done`, and a slot that's added, or that a list puts a new tape in, becomes due. A busy tape's slot gets no audit look until the tape is released, and seeing it empty doesn't count. When there's no step, the guide's `awaits_release` names the busy tape in the first due slot that has one, by cabinet name and slot number. Each `revised` scan in the cabinet is a finding, `{scan_number, operator, slot, recorded, seen}`. Several cabinets may be audited at once.

A **search** is for one missing tape. It looks in the slot that the tape went missing from and the two on each side, nearest first, and then in every slot that was recorded as empty or as a busy tape's when it began. The guide's `searching_for` names the tape until it turns up or is written off, the search is cancelled, or no slot is due.

Both last through shifts and restarts, as do findings.

## Broken slots

Anyone can mark a slot as broken, unless a tape is recorded in it. It's then out of the job: no step names it, it isn't a spare slot, and it loses its check and stops being due. It doesn't become due while it's broken, and clearing the mark brings neither back.

It may still be a target. That tape moves as if a busy one were there, and is held as `target_blocked`. A list that puts a new tape in a broken slot is refused whole, with 409 `slot_broken`. The slot can still be scanned, and seeing a tape there clears the mark, as does cutting the slot from its cabinet. Otherwise a mark lasts, even through restarts.

An audit doesn't wait for a broken slot, but ends as `incomplete` if it never saw it. To have it end as `finished`, scan that slot while the audit is still open.

## Writing off a tape

A planner can write off a missing tape, and it's then gone: it isn't shown, counted as a copy or counted toward the limit, and `found` doesn't know it. A list with any entry for its barcode is refused whole, with 409 `written_off`. If it turns up, scan it into a slot. It returns as an unlisted tape does, with no target, copy set or busy mark, and lists may then name it again. Until then the write-off lasts, even through restarts.

## Routes

| Route | Who | What it does |
|-|-|-|
| `PUT /cart` `{capacity}` | Planner | Sets the cart's size |
| `PUT /cabinets/:name` `{slots}` | Planner | Adds or resizes a cabinet. Its slots are `name-1` and up |
| `POST /tapes` `{tapes: [{barcode, slot, target, copy_set}]}` | Planner | Adds or updates tapes, all or none. A field that's left out is kept, and `null` clears a target or a copy set. A new tape needs its `slot`, or `null` if it's missing |
| `DELETE /tapes/:barcode` | Planner | Writes off a missing tape |
| `POST /cabinets/:name/audit`, `DELETE` there | Planner | Starts or cancels an audit, or gets 409 `audit_open` or `no_audit` |
| `POST /tapes/:barcode/search` | Anyone | Starts a search in place of any other, or gets 409 `not_missing` |
| `DELETE /search` | Anyone | Cancels it, or gets 409 `no_search` |
| `POST /shift` `{take_over}` | Anyone | Takes the cart. With `"take_over": true`, even from someone who didn't end their shift |
| `DELETE /shift` | On shift | Hands the cart over, as it is |
| `POST /scans` `{scan_number, slot, tape}` | On shift | Records a scan |
| `POST /tapes/:barcode/lost` | On shift | Reports that a tape isn't on the cart after all |
| `POST /tapes/:barcode/found` | On shift | Puts a loose tape on the cart. If that's refused, do as the message says, which is usually to scan it into an empty slot |
| `PUT /tapes/:barcode/busy` `{busy}` | Anyone | Marks a tape as in use, or releases it. A mark that it already has changes nothing, not even `plan_revision` |
| `PUT /slots/:slot/broken` `{broken}` | Anyone | Marks a slot as broken, or clears the mark. Marking one that holds a tape gets 409 `slot_in_use`. Repeating a mark changes nothing |
| `GET /guide` | Anyone | The next step, the cart's contents, `searching_for`, `awaits_release`, and `progress`: `working`, `waiting` for held or missing tapes or an open audit, or `done` |
| `GET /plan` | Anyone | The steps still to take |
| `GET /holds` | Anyone | The tapes that the plan can't finish, and why: `busy`, `only_copy`, `target_blocked` or `no_spare_slot` |
| `GET /tapes`, `GET /tapes/:barcode` | Anyone | Where tapes are. `?status=` is `settled`, `to_move`, `on_cart` or `missing` |
| `GET /cabinets/:name` | Anyone | What each slot holds, which tape wants it, and whether it's `broken` |
| `GET /cabinets/:name/audit` | Anyone | The latest audit's `state` (`open`, `finished`, `incomplete` or `cancelled`), `slots_due` and `findings`, or 404 |

"Anyone" is any planner or operator, and only `GET /healthz` needs no token. The lists of steps, holds, tapes and findings take `?limit=` (up to 1,000) and `?from=`, which is the last page's `next`. A `from` that isn't such a cursor gives the first page. Start the plan's pages again if its `plan_revision` changes. An error has a code in `error`, a `message`, and sometimes the `field` at fault.

## Limits

- The service takes up to 50,000 slots and a cart of 200. A planner can add tapes up to 50,000, and scans may turn up more.
- Cabinets are taken to stand in the order of their names, which sort as text, so C10 comes before C2. Number them as C01, C02 and so on, since a cabinet can't be renamed or removed.
- A very large list with long names may get 413 `over_memory`, and nothing of it is saved. Send it in parts, such as the targets in one list and the copy sets in another.
- A cabinet with no spare slot of its own may cost many walks, since each swap of duplicates in it has to park a tape in another cabinet.
- Revising the plan takes about 30 ms for 3,000 tapes, and from half a second to a few seconds at the limit. A mark that changes a tape or a slot revises it, and each revision saves the whole plan, so at the limit an unbroken run of them can take about 3 GB of disk.

## Older data and older builds

This build opens the data of every older one.

- Data from before audits, searches, broken slots or remembered write-offs opens with none of them. So a list can still bring back a tape that was written off before then.
- An older check doesn't say why it was added, so there the advice about a repeated barcode comes one check later.
- An older plan is revised when the server starts if it would pick a renamed tape that has to stay, or park a tape in a swap that a new plan avoids. Otherwise it's kept until its next revision, even if it has needless walks or scatters tapes.

An older build refuses to open data that has something from after its time, which can be any of these:

- A tape has been written off.
- There has been an audit or a search.
- A slot is marked as broken, or a cabinet's latest audit skipped one.
- A slot awaits a check that was saved with its reason, as this build's are.
- The current plan moves a tape with no target, or has moved one since it was last revised.

## What's proved, and what's only tested

A proof covers every input, and a test covers only those that it tries. In short, it's proved that the records stay consistent and that every instruction is safe. It's only tested that following the instructions finishes the job.

The guarantees below are about the records, which are only as true as the planner's list and the scans. They take each barcode to be one cartridge. A busy tape counts as being in its slot, even while it's away in a drive. The proofs trust the library's store. They start from a new server and show that every change keeps the rules, so they say less about data that was saved by anything else.

**These are proved for every route:**
- Every tape has one place: a slot, the cart, or missing. No two tapes share a slot or a target, and every such slot exists.
- Only a missing tape can leave the records, and it's remembered as written off. It returns only when the operator on shift scans it in a slot.
- Only the operator on shift changes a known tape's place.
- The cart is never overfilled, and a busy tape never goes on it.
- A tape in a copy set goes on the cart only while another copy is in a slot. The cart never has a whole set, though the copy that's off it may be a missing one. A tape with no copy set has no such protection.
- No step of the plan picks a tape with no target and no copy set from a slot that another went missing from, while all of that one's copy set is missing.
- Every step of the plan is safe once those before it are done. It puts a tape only in an empty slot. It picks one only from the slot that it's in, and only if it isn't busy, the cart has room, and another of its copy set stays in a slot.
- No tape is recorded in a broken slot, and no step names one. A broken slot awaits no check and isn't due.
- A slot that's added during an audit becomes due, and a due slot can't be cut from its cabinet.
- A slot stays due for an audit until there's a scan in its cabinet, the audit is cancelled, or the slot is marked broken. A broken one counts as skipped, until there's a scan in its cabinet, it's cut, or it becomes due again.
- A search is under way only while its tape is missing. Every look in the plan is in a due slot that no earlier step scans.

A planner's edits and a loose tape keep those rules because each is checked, and refused if it wouldn't.

The next two lists are proved of the code that the routes call. That each route hands it the request and sends back its answer is only tested. A full disk, or running out of time or memory, can still refuse any change.

**These are proved of a scan:**
- It's accepted exactly when it's from the operator on shift, with the right number and a real slot, whichever valid barcode it has. It then uses up its number, and no rule refuses to save it.
- Neither it nor the revision of the plan panics, short of a 64-bit counter running out or one of the library's own checks failing.
- The scanned tape is recorded on the cart if the outcome is `picked`, and otherwise in the slot. Any other tape that was recorded in that slot becomes missing, except a busy one whose slot is seen empty.
- Every other tape keeps its place, and every tape keeps its target, copy set and busy mark. No write-off ends but the scanned tape's.
- It clears its slot's broken mark exactly when it sees a tape, and changes no other slot's.
- It counts toward an audit for its own slot and no other. Seeing a busy tape's slot empty doesn't count.
- The outcome is `picked` or `shelved` exactly when it's the move that was asked for, and the rest of the plan then stays as it was. It's `as_recorded` exactly when no tape's record changes.

**These are proved of the guide and the other changes:**
- The guide has the cart's exact contents and the plan's first step. Beginning or ending a shift changes nothing but who has the cart.
- The guide says `done` exactly when there's no step, no hold, no missing tape and no open audit. That every tape is then in its target, and the cart empty, is only tested.
- The guide has an `awaits_release` exactly when there's no step and a busy tape's slot is due for an audit. It names such a tape.
- An audit begins with its cabinet's broken slots skipped and all the others due. It's `finished` only if none is due or skipped, and it wasn't cancelled.
- Starting or cancelling an audit or a search changes no tape's record.
- Reporting a tape lost or found changes only that tape's place, and no other tape.
- Marking a tape busy, or releasing it, changes only that mark, and no other tape. Repeating it leaves the records and the plan exactly as they were.
- Marking a slot as broken, or clearing the mark, changes no tape's record and no other slot's mark. It's refused only for an unknown slot, or for marking one that holds a tape. A repeat changes nothing, and clearing a mark adds no check and makes nothing due.
- Every slot, target and copy set in an accepted list is recorded. A list changes a known tape's target or copy set only to what that tape's entry gives.

**Some rules are checked on every change as well,** in case the saved data came from elsewhere: the next instruction is safe and isn't for a broken slot, no two tapes share a slot or a target, and the cart doesn't have a whole set. A change that fails isn't saved.

**These are only tested:**
- Planning ends, it gets the job done, and every tape that it leaves out of place is held for a true reason. The proofs don't cover that, since an empty plan would be safe too. Generated laboratories show that jobs end, even with disordered shelves and a careless operator. If cartridges share a barcode, that takes an operator who relabels one when a check says to. Trips are grouped by rules of thumb, so they aren't the shortest possible.
- With a cart of 2 or more, every circle of three or more tapes that may move is finished with no spare slot, and the guide's own moves never leave a swap that it can't finish. Generated jobs try that with revisions, busy tapes and broken slots on the way.
- Cabinets that each have a spare slot are finished one at a time if no tape has to change cabinet. A tape that makes way stays in its own cabinet if there's room.
- The slot of a renamed tape is freed as described above. An older build's plan is known to need revising if it would pick such a tape or lead to a dead end.
- A carried tape with no copy left in a slot is put down before any other move, if a slot is free.
- The routes show what's stored, a planner's valid edit is accepted, a cabinet or the cart gets its new size, and the right slots get a `check`. Random requests compare the server with a plain version of the records.
- A search makes the right slots due and has them cleared, and a newly listed tape's slot becomes due. Due slots get their looks in the right order, a look revises the plan only when it should, and an audit has the right findings. The plain version covers these too.
- Tapes move and are held just as if each broken slot had a busy tape, and resizing a cabinet keeps its other slots' marks.
- A `waiting` job always has a held, missing or awaited tape to show for it, and `awaits_release` is the first in order.
- The operator is shown the right words, and a bad list gets the right refusal.
- Only those with a token can sign in, and the service recovers from crashes and retries.

## The code

The stored data is in src/state.stet, and src/rules.stet lists the rules that every change to it keeps. A route that changes the records calls one function, such as `record` in src/scan.stet, which also revises the plan if that's needed. The plan is made in src/planning/, starting from route.stet. For the proofs, src/safety.stet says what sound records are, and src/replay.stet says what a safe plan is. The tests of the whole server are in src/scenes/, with a file for each subject.

`stet prove --thorough` checks the proofs, and `stet test --thorough --scripts` runs all the tests. NOTES.md lists what must always hold, and the finer rules that this page leaves out.
