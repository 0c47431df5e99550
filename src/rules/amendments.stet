// The rules about keeping a child's record as it was.
part of state

fn keep_amendment_rules(before: State, after: State, edit tx: Tx) {
  kept_records = tx.keeps_rule(
    "a change to a confirmed child's record keeps what it was, for good",
    changes_are_recorded(before, after) and amendments_are_true(before, after, tx),
  )
  proved require kept_records
}

fn changes_are_recorded(before: State, after: State) -> Bool {
  after.children.all_changes(before.children, (id, old_row, _) => {
    membership_in(old_row) is :pending or is_amended(before, after, id)
  })
    and after.ties.all_changes(before.ties, (key, _, _) => {
      not before.children.has(key.0)
        or not after.children.has(key.0)
        or is_amended(before, after, key.0)
    })
}

fn is_amended(before: State, after: State, child_id: Str) -> Bool {
  after.amendments.count_under(child_id) > before.amendments.count_under(child_id)
}

// An amendment only goes when a pending registration does.
fn amendments_are_true(before: State, after: State, tx: Tx) -> Bool {
  after.amendments.all_changes(before.amendments, (key, old_row, new_row) => {
    amendment = new_row else return not after.children.has(key.0)
    old_row is none
      and amendment.day == before.today(tx.now)
      and before.children.get(key.0) == amendment.former_registration
      and is_family_of(before, key.0, amendment.former_family)
  })
}

fn is_family_of(db: State, child_id: Str, family: [(Text, Seat)]) -> Bool {
  family.all(((id, seat)) => db.ties.get((child_id, id)) == seat)
    and db.family_of(child_id).all(member => family.has(member))
}

// Unlinking an account ends its yeses, and a child's leaving ends everyone's. `people.disable` has
// the same claim for a disabled account.
spec fn stranded_yeses_end(before: State, after: State) -> Bool {
  (every key: (Text, Text) {
    if before.ties.has(key) and not after.ties.has(key) and after.children.has(key.0) {
      after.has_new_amendment(before, key.0, Ending { cause: :account_unlinked, account_id: key.1 })
    }
  })
    and every id: Text {
      if facts.saved_child(before, id)?.membership is some(:member(_))
          and facts.saved_child(after, id)?.membership is not some(:member(_)) {
        after.has_new_amendment(before, id, Ending { cause: :child_left })
      }
    }
}
