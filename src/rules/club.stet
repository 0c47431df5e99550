// The rules about the club's accounts, activities, date and ages.
part of state

fn keep_club_rules(before: State, after: State, edit tx: Tx) {
  tx.guard_rule("only a leader can set someone else's name", only_own_account(before, after, tx))

  kept_club =
    tx.keeps_rule("only a leader runs the club", only_leaders_run_the_club(before, after, tx))
  proved require kept_club

  kept_date = tx.keeps_rule(
    "once there's an activity, no change moves the club's date",
    date_stays(before, after, tx),
  )
  proved require kept_date

  kept_ages = tx.keeps_rule(
    "the ages change from today, and their history is never rewritten",
    ages_change_from_today(before, after, tx),
  )
  proved require kept_ages
}

fn only_own_account(before: State, after: State, tx: Tx) -> Bool {
  is_leader(tx) or after.accounts.all_changes(before.accounts, (id, _, _) => id == tx.user_id)
}

fn only_leaders_run_the_club(before: State, after: State, tx: Tx) -> Bool {
  is_leader(tx)
    or (after.club == before.club
      and after.age_changes.all_changes(before.age_changes, (_, _, _) => false)
      and after.activities.all_changes(before.activities, (_, _, _) => false))
}

fn date_stays(before: State, after: State, tx: Tx) -> Bool {
  before.activities.size() == 0 or after.today(tx.now) == before.today(tx.now)
}

fn ages_change_from_today(before: State, after: State, tx: Tx) -> Bool {
  after.age_changes.all_changes(before.age_changes, (_, old_row, new_row) => {
    old_row is none and new_row?.since == after.today(tx.now)
  })
}

// No leader's change of the ages lifts a block or a skip on a child in their own family.
spec fn lifts_no_own_block_or_skip(before: State, after: State, tx: Tx) -> Bool {
  every id: Text {
    if after.age_changes.row(id) is some(change) and not before.age_changes.has(id) {
      facts.keeps_own_blocks(before, tx.user_id, change.ages, before.today(tx.now))
        and facts.keeps_own_skips(before, tx.user_id, change.ages, before.today(tx.now))
    }
  }
}
