# Notes

## Open questions
- **May a tape with no duplicate be moved?** Read to the letter, the cart would then carry all the copies of its data, and such a tape could never move. The planner decides: a tape with no `copy_set` moves freely, and one that's alone in its `copy_set` stays where it is.
- **Does a missing copy count as one that stays behind?** No. A tape isn't picked while all of its duplicates are missing. If its last shelved duplicate goes missing while it's on the cart, that's recorded, and the next move puts it down.
- **Is there more than one cart?** The spec speaks of one, so one operator works at a time.

## What must always hold
1. Every tape has exactly one recorded place, or is listed as missing. No slot is recorded as holding two.
2. The cart is never overfilled.
3. The cart never carries all the copies of the same data.
4. No instruction puts a tape in a slot that's known to be occupied.
5. Nobody is told to move a busy tape.
6. The next shift inherits the cart's exact contents and the moves still to make. A scan that was answered is never lost, and never counts twice.
7. Following the instructions finishes the job, or else says which tapes are held up and why.
