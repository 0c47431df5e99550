// What's true of all the rows. `State.invariants` tests these after each change, and of the rows
// that a new release starts with.
part of state

fn rows_are_filed_under_their_child(before: State, after: State) -> Bool {
  after.children.all_changes(before.children, (id, _, row) => row is none or row?.owner == id)
    and after.answers.all_changes(
      before.answers,
      (key, _, row) => row is none or row?.owner == key.1,
    )
    and after.skips.all_changes(before.skips, (key, _, row) => row is none or row?.owner == key.0)
}

fn own_accounts_are_not_shared(before: State, after: State) -> Bool {
  after.ties.all_changes(before.ties, (key, _, seat) => {
    (child_id, account_id) = key
    match seat {
      none => true
      some(:parent) => after.ties.count_by(it => it.young_person, account_id) == 0
      some(:young_person) => after.ties.count_by(it => it.account, account_id) == 1
        and after.ties.count_by(it => it.has_own_account, child_id) == 1
    }
  })
}
