# Notes

## What must always hold
1. Every tape has exactly one recorded place, or is listed as missing. No slot is recorded as holding two, and no tape is recorded in a broken slot.
2. The cart is never overfilled.
3. The cart never carries all the copies of the same data.
4. No instruction puts a tape in a slot that's known to be occupied.
5. Nobody is told to move a busy tape.
6. The next shift inherits the cart's exact contents and the moves still to make. A scan that was answered is never lost, and never counts twice.
7. Following the instructions finishes the job, or else says which tapes are held up and why. The guide's own moves never turn a circle into a swap that it can't finish.
8. A scan of a real slot, with the right number, by the operator on shift, is recorded. Nothing else adds a tape past the limit of 50,000.
9. A scan changes the places of the scanned tape and of the one that was recorded in its slot, and nothing else about any tape.
10. A tape that was written off never returns to the records, or counts as a copy, until an operator has scanned it in a slot.
11. A busy mark that changes nothing about the tape changes nothing about the plan.
12. An audit is `finished` only if every slot that its cabinet then had was scanned since it began. The job is never `done` while one is open.
13. Nobody is sent to search for a tape that isn't missing.
14. Starting or cancelling an audit or a search changes no tape's record, and nor does setting or clearing a slot's mark by its route.
15. No step names a broken slot, and nothing waits for one to be scanned.
16. No step picks a tape with no target and no copy set from a slot that another tape went missing from, while that one has a copy set whose tapes are all missing.

## Other rules

### A planner's edits
- Barcodes and the names of cabinets and copy sets have 1 to 64 letters, digits, `-` or `_`, and case matters. A scan of any other barcode is refused, and its slot stays as it was recorded.
- Every accepted edit by a planner revises the plan and raises `plan_revision`, even one that changes nothing.
- The cart holds one tape until the planner sizes it, and can't be made smaller than its load.
- A cabinet can lose only slots that are empty, are no tape's target, await no check and aren't due for an audit or a search.
- A list that has a known tape anywhere but in its recorded place gets `tape_elsewhere`, even for a broken slot, so an old list can't undo scans. A `null` slot fits a tape that's missing or on the cart.
- A list that names a written-off tape gets `written_off` for the first such entry, whatever else is wrong with it. Only a body that can't be read as a list, as with a slot that isn't written like `A-17`, gets its 400 first.
- A change to copy sets, or a write-off, is refused if the cart would then have a whole set.

### The plan
- A tape that's alone in its copy set, or whose duplicates are all missing, stays where it is. If a carried tape's last shelved duplicate goes missing, the next move puts it down, or it waits on the cart until a slot is added or mended.
- A swap needs a spare slot if the cart can't hold both tapes, or they're the only two copies. It's held until there is one.
- If there are more tapes than unbroken slots, the plan only unloads what it can, until slots are added or mended.
- A tape whose target is broken, or holds one that can't move, is parked if its own slot is needed, so that the rest of its circle can finish. It's held as `busy` or `only_copy` if it's one of those, and as `no_spare_slot` if it's stuck on the cart.
- With no spare slot, a tape stays put if the one in its target is its only duplicate, is busy and has a target. A tape or two behind it are then held as `no_spare_slot` until the release.
- A tape keeps its own cabinet until it has finished moving or is scanned somewhere unplanned. One that's reported `found` may be given a slot anywhere. A carried last copy can't wait for a slot to be vacated, so it goes to its own cabinet only if there's a spare slot there already.
- Rule 16 goes by the records alone, so it also holds for a tape that the guide parked in such a slot. A tape is parked there on its way only if no other slot is free. The rule is about steps, so a renamed tape that's reported `found` outside its slot may still go on the cart.
- If the cart is empty, no look or check is waiting, no tape has to change cabinet and each cabinet has a spare slot, the plan finishes one cabinet before it goes to another, whatever the cart's size.

### Busy and loose tapes
- A busy tape is busy until it's released, and counts as a copy that stays behind. Marking a missing tape as busy doesn't give it its slot back, or end the search for it.
- A tape that's reported `found` has turned up elsewhere, so its old slot gets a check, and seeing it there can bring the advice about a repeated barcode. A look that stands in for a check has no such advice.
- While any slot is broken, a refused `found` says to use an empty slot that isn't broken.

### Audits and searches
- A due slot may have no look, because a move scans it or its tape is busy. A scan of it out of turn that matches the records leaves the plan and `plan_revision` alone, unless the slot awaited a check.
- A busy tape's slot is cleared for an audit by seeing any tape in it, and for a search by any scan.
- The scan that finishes an audit is a finding if it's `revised`. A new audit of a cabinet discards the last one's findings.
- An open audit forgets a slot that it skipped if that's cut. Once an audit has ended as `incomplete`, it stays so.
- A search with nowhere to look gets 200 and ends at once. It still replaces the one that was under way.
- If a cabinet has lost the slot that a tape went missing from, a search still begins with those of its neighbors that are left.
