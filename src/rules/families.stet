// The rules about a child's registration, and who is tied to them.
part of state

fn keep_family_rules(before: State, after: State, edit tx: Tx) {
  kept_memberships = tx.keeps_rule(
    "a child joins or leaves from today, and is never erased once confirmed",
    memberships_change_from_today(before, after, tx),
  )
  proved require kept_memberships

  kept_admissions =
    tx.keeps_rule("only a leader confirms a registration", only_leaders_admit(before, after, tx))
  proved require kept_admissions

  kept_registrations = tx.keeps_rule(
    "only its family or a leader changes or removes a registration",
    registrations_are_safe(before, after, tx),
  )
  proved require kept_registrations

  kept_children = tx.keeps_rule(
    "only a leader from outside the family changes a confirmed child's record",
    confirmed_children_are_safe(before, after, tx),
  )
  proved require kept_children

  kept_ties = tx.keeps_rule(
    "people join a family themselves, and only a leader from outside it unlinks them",
    ties_are_safe(before, after, tx),
  )
  proved require kept_ties
}

fn only_leaders_admit(before: State, after: State, tx: Tx) -> Bool {
  after.children.all_changes(before.children, (_, _, new_row) => {
    row = new_row else return true
    is_leader(tx) or inside(row)?.membership is some(:pending)
  })
}

fn registrations_are_safe(before: State, after: State, tx: Tx) -> Bool {
  after.children.all_changes(before.children, (id, old_row, _) => {
    old_row is none or is_leader(tx) or before.ties.has((id, tx.user_id))
  })
}

fn confirmed_children_are_safe(before: State, after: State, tx: Tx) -> Bool {
  after.children.all_changes(before.children, (id, old_row, new_row) => {
    row = old_row else return true
    was = inside(row) else return false
    if was.membership is :pending or is_outside_leader(before, tx, id) { return true }
    kept = new_row else return false
    inside(kept) is some(now) and now == was
  })
}

// A child who is taken back keeps their first day.
fn memberships_change_from_today(before: State, after: State, tx: Tx) -> Bool {
  after.children.all_changes(before.children, (_, old_row, new_row) => {
    today = before.today(tx.now)
    match (membership_in(old_row), membership_in(new_row)) {
      (:pending, :member(since)) => since == today
      (:member(first_day), :left(since, until)) => since == first_day and until == today
      (:left(first_day, _), :member(since)) => since == first_day
      (was, now) => was == now
    }
  })
}

fn ties_are_safe(before: State, after: State, tx: Tx) -> Bool {
  after.ties.all_changes(before.ties, (key, old_seat, new_seat) => {
    (child_id, account_id) = key
    if new_seat is none {
      not after.children.has(child_id) or is_outside_leader(before, tx, child_id)
    } else {
      old_seat is none and account_id == tx.user_id
    }
  })
}
