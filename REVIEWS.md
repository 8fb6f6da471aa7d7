# Reviews

## 2027-01-08, at 0c19f64

### What was tried
All of it was against the built server, and only the bug below turned up.
- About 8,000 random laboratories with disordered shelves, wrong moves, broken slots, busy tapes, audits, searches, resizing and restarts. Each plan was replayed, and the holds, audit states and `awaits_release` were compared with a separate model. Most were finished with a revision after every step.
- 60 layouts of 50,000 slots, in 2 to 1,000 cabinets, with shuffles, rotations and swaps of duplicates. The slowest list took 2.5 s, and the slowest revision after it 1.1 s.
- A job of 294 tapes with 45 kills around scans and retries by key, while three callers marked and cleared the step's slot. No scan was lost or counted twice.
- Data from the build before broken slots, data files cut short, a stranger, odd slot names, and malformed bodies and queries.

### Bugs
**1. Two cartridges with the same barcode trap the operator in endless checks.** That happens if a copy was given its original's label, or if two unreadable labels get the same made-up name. README.md says to make one up, and doesn't say that it has to be new.
- **Input:** the cart holds 2, and cabinet A has 4 slots. T1 is listed in A-1, and T2 in A-4 with the target A-3. A second cartridge labelled T1 is in A-2. The operator scans T1 in A-2, and then follows the guide, scanning what's really there.
- **Right answer:** by rule 7 in NOTES.md, following the instructions finishes the job, or says which tapes are held up and why. T2 has nothing to do with either slot, and should get to A-3, or the guide should say that T1 keeps being seen in two places. Nothing in the spec or the notes rules out a repeated label.
- **What it did:** it asked for a check of A-1, then A-2, then A-1, and so on. After 200 scans, each `revised`, the job was still `working`, nothing was held or missing, and T2 hadn't moved. An audit that comes across the second cartridge starts the same loop. Scanning one of the two under a new name ends it, but no reply says so.

### For the owner to decide
These are all as README.md or NOTES.md describes them.
1. **One tape too many stops every move.** The cart holds 3, and A has 4 slots. T1 is picked from A-1, and then A-1 and its target A-4 are marked broken. T2 and T3 only have to swap A-2 and A-3, and both fit on the cart beside T1, but all three are held as `no_spare_slot`. Should moves that need no spare slot go on?
2. **An audit can't be completed just after it ends.** A has 3 slots, and A-3 is broken. Once A-1 and A-2 are scanned, the audit is `incomplete` and the job is `done`. Scanning A-3 next changes nothing, so only a whole new audit gives `finished`. No step asks for that scan in time, and the audit doesn't say which slots it skipped. This bears on the open question in NOTES.md.
3. **A distant spare slot makes for a lot of walking.** A is full with 250 pairs of duplicates that each swap places, the only 2 spare slots are in B, and the cart holds 12. The plan goes from one cabinet to the other 500 times. Parking one tape in B for the whole job would free a slot in A, and take 4 such walks. Is that worth planning for?

Two more gaps were seen, which the owner has already accepted. A tape is picked while its only duplicate is busy, or just released, and its slot was last scanned as empty. And after a scan with an invalid barcode is refused, the guide still says to put a tape in that slot.
