# Reviews

## 2027-01-08, at 0c19f64

### What was tried
All of it was against the built server, and only the bug below turned up.
- About 8,000 random laboratories with disordered shelves, wrong moves, broken slots, busy tapes, audits, searches, resizing and restarts. Each plan was replayed, and the holds, audit states and `awaits_release` were compared with a separate model. Most were finished with a revision after every step.
- 60 layouts of 50,000 slots, in 2 to 1,000 cabinets, with shuffles, rotations and swaps of duplicates. The slowest list took 2.5 s, and the slowest revision after it 1.1 s.
- A job of 294 tapes with 45 kills around scans and retries by key, while three callers marked and cleared the step's slot. No scan was lost or counted twice.
- Data from the build before broken slots, data files cut short, a stranger, odd slot names, and malformed bodies and queries.

### Bugs
**1. Two cartridges with the same barcode trap the operator in endless checks.** That happens if a copy was given its original's label, or if two unreadable labels get the same made-up name. README.md says to make one up, and doesn't say that it has to be new.
- **Input:** the cart holds 2, and cabinet A has 4 slots. T1 is listed in A-1, and T2 in A-4 with the target A-3. A second cartridge labelled T1 is in A-2. The operator scans T1 in A-2, and then follows the guide, scanning what's really there.
- **Right answer:** by rule 7 in NOTES.md, following the instructions finishes the job, or says which tapes are held up and why. T2 has nothing to do with either slot, and should get to A-3, or the guide should say that T1 keeps being seen in two places. Nothing in the spec or the notes rules out a repeated label.
- **What it did:** it asked for a check of A-1, then A-2, then A-1, and so on. After 200 scans, each `revised`, the job was still `working`, nothing was held or missing, and T2 hadn't moved. An audit that comes across the second cartridge starts the same loop. Scanning one of the two under a new name ends it, but no reply says so.

### For the owner to decide
These are all as README.md or NOTES.md describes them.
1. **One tape too many stops every move.** The cart holds 3, and A has 4 slots. T1 is picked from A-1, and then A-1 and its target A-4 are marked broken. T2 and T3 only have to swap A-2 and A-3, and both fit on the cart beside T1, but all three are held as `no_spare_slot`. Should moves that need no spare slot go on?
2. **An audit can't be completed just after it ends.** A has 3 slots, and A-3 is broken. Once A-1 and A-2 are scanned, the audit is `incomplete` and the job is `done`. Scanning A-3 next changes nothing, so only a whole new audit gives `finished`. No step asks for that scan in time, and the audit doesn't say which slots it skipped. This bears on the open question in NOTES.md.
3. **A distant spare slot makes for a lot of walking.** A is full with 250 pairs of duplicates that each swap places, the only 2 spare slots are in B, and the cart holds 12. The plan goes from one cabinet to the other 500 times. Parking one tape in B for the whole job would free a slot in A, and take 4 such walks. Is that worth planning for?

Two more gaps were seen, which the owner has already accepted. A tape is picked while its only duplicate is busy, or just released, and its slot was last scanned as empty. And after a scan with an invalid barcode is refused, the guide still says to put a tape in that slot.

## 2027-01-08, second review, at 4a5822d

### What was tried
All of it was against the built server, in places that the review above didn't go. Its bug wasn't tried again, since the code hasn't changed.
- Every rearrangement of 3 to 7 tapes with no spare slot, in sets of two or three copies, with carts of 2, 3 and 12. That's 35,460 plans, and it found bug 1.
- The walking in 108 orderly layouts, with carts of 1, 2, 12 and 50, which found bug 2.
- 50,000 slots with the longest names, plans of 200,000 steps, an audit and a search, and a second list over the first. That found bug 3. No scan was refused.
- Scanning for 90 s at 50,000 slots while 16 callers changed busy marks without a pause. Nothing was refused, the slowest scan took 1.1 s, and a restart took 8 s and lost nothing.
- One job passed back and forth between this build and those from before write-offs and before audits. Nothing was lost, and an older build refused data with a write-off, an audit, a search or a broken slot. Also data behind a link, and a second server on the same data, which didn't start.
- Pages of every list, one list's cursor given to another, and misspelt or repeated fields. A scan's key was reused by another operator, with another body, and after a takeover and a restart.

### Bugs
**1. The guide leads a job that can be finished into a dead end, when there's no spare slot.** A nearly full laboratory can get there when its last spare slot breaks, or turns out to hold an unlisted tape.
- **Input:** the cart holds 3, and cabinet A has 4 slots. T1 to T4 are in A-1 to A-4, with the targets A-2, A-3, A-4 and A-1. T1 and T2 are one copy set, and T3 and T4 another. The operator follows the guide.
- **Right answer:** the job is `done`. With a cart of 2, the program itself finishes it in ten steps, all of which are safe with a cart of 3. NOTES.md holds a swap for a spare slot if the cart can't hold both tapes or they're the only two copies, and the planner asked for no such swap.
- **What it did:** pick T2, pick T3, place T2 in A-3, pick T1, place T1 in A-2, and park T3 in A-1. The job was then `waiting`, with T3 and T4 held as `no_spare_slot`, in a swap that the guide had made. Setting the cart to 2 no longer helped, though adding a slot did.
- **How often:** it's the same with a cart of 12, and for a circle of 200 tapes. Three pairs in six slots have 653 rearrangements in which no pair swaps. Of those, 116 finish with a cart of 2 but are held with 3 or 12, and 96 more are held with all three carts.

**2. A larger cart sends the operator between cabinets hundreds of times, though no tape changes cabinet.** Unlike the last review's third question, every cabinet has a spare slot of its own.
- **Input:** the cart holds 12. A and B have 201 slots each, with tapes in the first 200. In each cabinet, the tapes in slots 1 and 2 are a copy set and swap places, as do those in 3 and 4, and so on.
- **Right answer:** about one walk, doing A and then B. SPEC.md says that trips are grouped, and with a cart of 1 the program does it in 1,200 scans and one walk. README.md says that trips aren't the shortest possible, but this is far worse than not grouping them at all.
- **What it did:** as many scans, and 401 walks. It begins by picking from A-1 and A-3, and parking those in A-201 and B-201. A cart of 2 also takes 401. Six such cabinets take 1,205 walks, where a cart of 1 takes 5. With six spare slots in each of A and B, a cart of 12 takes 69, and a cart of 2 takes one.

**3. A list that's within the limits is refused for lack of memory.** This one is minor, since it needs very long names and loses nothing.
- **Input:** the cart holds 12, and there are 100 cabinets of 500 slots. All barcodes, cabinets and copy sets have 64 characters. A first list puts 49,996 tapes in the slots in order. In each four of them, the first and second are a copy set and swap, as do the third and fourth. A second list, also of 16.1 MB, pairs and swaps the first with the third and the second with the fourth, under new names for the sets.
- **Right answer:** 200, as for the first list. README.md allows 50,000 tapes, and NOTES.md names of 64 characters.
- **What it did:** 413 `over_memory`, for a request's limit of 256 MiB, with many gigabytes free, and again after a restart. Sending the targets and the copy sets as two lists worked, as did names of 48 characters.

### For the owner to decide
These are all as README.md or NOTES.md describes them.
1. **A made-up name takes away a last copy's protection.** The cart holds 2, and A has 4 slots. T1 in A-1 and T2 in A-2 are duplicates, and U1 in A-3 has the target A-1. A-2 is scanned as empty, so T1 has to stay and U1 is held. In the search for T2, T1's label can't be read, so the operator calls it X1, as README.md says to. The guide then has X1 picked, and the cart carries the only copy. Should an unlisted tape that's seen in a known tape's slot wait for the planner?
2. **Duplicates that are declared too late travel together.** T1 and T2 are on the cart in A, bound for B, when the planner lists them as one copy set. That's refused with `all_copies_on_cart`, and only the planner hears of it. The guide still has both carried to B, though A-3 is free. Should the operator be told to put one down?
3. **Tapes with no target end up in other cabinets for no need.** Six cabinets each have 100 tapes and 20 spare slots. In each, the tapes in slots 1 to 20 move to 51 to 70, whose tapes have no target. With barcodes in no order, 100 of those 120 were left in another cabinet. That took 24 walks with a cart of 12, and 62 with a cart of 2, where 5 would do. Should such a tape stay in its own cabinet if there's room?
4. **Numbered cabinets are visited out of order.** C1 to C12 go C1, C10, C11, C12, C2 and so on, and a cabinet can't be renamed or removed. Should numbers sort by value, or README.md say to write C01?
