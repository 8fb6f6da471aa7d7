// The rules that every change to the stored data has to keep. A change that breaks one isn't saved,
// and each `proved require` has the prover show that no route makes such a change. That works only
// in `State.rules` itself, so it lists the rules by subject, and each is spelled out in rules/.
part of state

pub State is saved_state.Stored {
  fn rules(before: State, after: State, edit tx: Tx) {
    is_operator = before.operator == tx.user_id
    is_scan = is_operator and after.scan_number != before.scan_number

    // Tapes and their slots
    by_operator = tx.keeps_rule(
      "only the operator who has the cart moves a tape",
      is_operator or moves_no_tape(before, after),
    )
    proved require by_operator
    limit = tx.keeps_rule("only a scan adds a tape past the limit", keeps_to_limit(before, after))
    proved require limit
    unbroken =
      tx.keeps_rule("no tape is recorded in a broken slot", leaves_broken_empty(before, after))
    proved require unbroken

    // The cart
    load_fits = tx.keeps_rule("the cart is never overfilled", keeps_to_capacity(before, after))
    proved require load_fits
    copy_stays = tx.keeps_rule(
      "a tape is loaded only while a duplicate is in a slot",
      leaves_a_copy(before, after),
    )
    proved require copy_stays
    busy_stay = tx.keeps_rule("a busy tape is never on the cart", loads_no_busy_tape(before, after))
    proved require busy_stay

    // Write-offs
    none_dropped =
      tx.keeps_rule("only a missing tape can be written off", drops_only_missing(before, after))
    proved require none_dropped
    stay_off = tx.keeps_rule(
      "a tape that leaves the records stays written off",
      remembers_write_offs(before, after),
    )
    proved require stay_off
    seen_again = tx.keeps_rule(
      "only a scan in a slot ends a write-off",
      ends_write_offs_by_scan(before, after, is_scan),
    )
    proved require seen_again

    // Audits and searches
    all_due = tx.keeps_rule(
      "an audit takes in every slot, even one that's added",
      audits_every_slot(before, after),
    )
    proved require all_due
    stay_due = tx.keeps_rule(
      "a slot stays due until a scan in its cabinet, a cancellation or a broken mark",
      leaves_slots_due(before, after, is_scan),
    )
    proved require stay_due
    stay_skipped = tx.keeps_rule(
      "an audit doesn't forget a slot that it skipped",
      remembers_skipped(before, after, is_scan),
    )
    proved require stay_skipped
    sought = tx.keeps_rule(
      "only a missing tape is searched for",
      after.seeks_only_missing() or not before.seeks_only_missing(),
    )
    proved require sought

    // The state as a whole, including rows that the change didn't touch
    tx.guard_rule("the cart never carries all the copies", not after.carries_all_copies())
    is_safe = after.allows_next_step()
    tx.guard_rule("the next instruction is safe", is_safe)

    // A new server starts out with all of these, so those two guards never refuse a change.
    if not tx.skips_proof {
      proved require if before.survives_losing_cart() { after.survives_losing_cart() }
      proved require if safety.seeks_only_missing(before) and replay.has_no_stale_look(before) {
        replay.has_no_stale_look(after)
      }

      proved require if safety.records_are_sound(before) { safety.records_are_sound(after) }
      proved require if safety.records_are_sound(before) and replay.plan_is_safe(before) {
        replay.plan_is_safe(after) and is_safe
      }
    }
  }
}
