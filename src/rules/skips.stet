// The rules about skips.
part of state

fn keep_skip_rules(before: State, after: State, edit tx: Tx) {
  kept_skips = tx.keeps_rule(
    "everyone skips or undoes in their own name, and the earlier ones are kept",
    only_adds_own_skips(before, after, tx),
  )
  proved require kept_skips

  kept_others_skips = tx.keeps_rule(
    "nobody undoes another person's skip, or makes one stand",
    others_skips_stay(before, after, tx),
  )
  proved require kept_others_skips

  kept_past_skips =
    tx.keeps_rule("a past session's skips never change", past_skips_stay(before, after, tx))
  proved require kept_past_skips
}

// A log only grows, by one entry that has its sender, their seat and the time. It can also be given
// the `skippers` that an earlier release didn't save, and is never saved without them.
fn only_adds_own_skips(before: State, after: State, tx: Tx) -> Bool {
  after.skips.all_changes(before.skips, (key, old_row, new_row) => {
    (earlier, entries) = (skip_entries_in(old_row), skip_entries_in(new_row))
    if not has_skippers(new_row) { return false }
    if entries == earlier {
      return standing_skips_in(new_row) == standing_skips_in(old_row)
    }

    entries.last() is some(added)
      and entries[..entries.size - 1] == earlier
      and added.account_id == tx.user_id
      and before.ties.get((key.0, tx.user_id)) == added.seat
      and added.at == tx.now
  })
}

fn others_skips_stay(before: State, after: State, tx: Tx) -> Bool {
  after.skips.all_changes(before.skips, (_, old_row, new_row) => {
    (was, now) = (standing_skips_in(old_row), standing_skips_in(new_row))
    was.all(it => it.0 == tx.user_id or now.has(it))
      and now.all(it => it.0 == tx.user_id or was.has(it))
  })
}

fn past_skips_stay(before: State, after: State, tx: Tx) -> Bool {
  after.skips.all_changes(before.skips, (key, _, _) => key.2 >= before.today(tx.now))
}
