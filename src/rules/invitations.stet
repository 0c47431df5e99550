// The rules about inviting someone to a family.
part of state

fn keep_invitation_rules(before: State, after: State, edit tx: Tx) {
  kept_invitations = tx.keeps_rule(
    "joining a child's family takes an open invitation from a parent or an outside leader",
    only_invitees_join(before, after, tx) and only_parents_and_leaders_invite(before, after, tx),
  )
  proved require kept_invitations

  kept_open_invitations = tx.keeps_rule(
    "nobody in a family cancels an invitation that someone else sent",
    open_invitations_are_safe(before, after, tx),
  )
  proved require kept_open_invitations

  tx.guard_rule(
    "a child has at most five open invitations",
    few_invitations_are_open(before, after, tx),
  )
}

fn only_invitees_join(before: State, after: State, tx: Tx) -> Bool {
  after.ties.all_changes(before.ties, (key, _, new_seat) => {
    (child_id, account_id) = key
    if new_seat is none or not before.children.has(child_id) { return true }
    invitation = before.invitations.get((child_id, before.email_of(account_id))) else return false
    new_seat == invitation.seat and invitation.is_open(tx.now)
  })
}

// So one that has ended can only be replaced, by someone who sends a new one.
fn only_parents_and_leaders_invite(before: State, after: State, tx: Tx) -> Bool {
  after.invitations.all_changes(before.invitations, (key, old_row, new_row) => {
    invitation = new_row else return true
    if is_ending(old_row, new_row) { return true }
    is_parent = before.ties.get((key.0, tx.user_id)) is some(:parent)
    invitation.sender_id == tx.user_id and (is_parent or is_outside_leader(before, tx, key.0))
  })
}

// Until it expires, an invitation is only removed by its sender, its invitee or an outside leader.
// Others may only replace one that has stopped working. An upgrade, which has no caller, may end
// one.
fn open_invitations_are_safe(before: State, after: State, tx: Tx) -> Bool {
  after.invitations.all_changes(before.invitations, (key, old_row, new_row) => {
    (child_id, address) = key
    invitation = old_row else return true
    has_lapsed =
      invitation.has_ended or can_no_longer_invite(after, tx, child_id, invitation.sender_id)
    tx.now >= invitation.expires
      or invitation.sender_id == tx.user_id
      or address == before.email_of(tx.user_id)
      or is_outside_leader(before, tx, child_id)
      or (new_row is not none and has_lapsed)
      or (tx.user_id == "" and is_ending(old_row, new_row))
  })
}

// No change leaves an invitation open that its sender couldn't send.
spec fn lapsed_invitations_end(after: State, tx: Tx) -> Bool {
  every key: (Text, Text) {
    if after.invitations.row(key) is some(it) and it.is_open(tx.now) {
      not can_no_longer_invite(after, tx, key.0, it.sender_id)
    }
  }
}

fn few_invitations_are_open(before: State, after: State, tx: Tx) -> Bool {
  after.invitations.all_changes(before.invitations, (key, _, new_row) => {
    new_row?.is_open(tx.now) != true
      or after.invitations.all().under(key.0).values().count(it => it.is_open(tx.now)) <= 5
  })
}
