// Ends each invitation whose sender could no longer send it. This runs as part of every change, so
// the ending is saved whatever brought it about, and restoring the sender can't undo it.
import server/members { Members }
import server/saved_state { Tx }
import server/store
import ./access
import ./roles { Role }
import ./state { Invitation, InvitationIndexes, State }

pub type Invitations = store.Table<(Text, Text), Invitation, store.InMemory, InvitationIndexes>

// Returns the invitations as they have to be after a change.
pub fn settled(db: State, tx: Tx) -> Invitations {
  claim result.has_same_origin(db.invitations)
  claim every key: (Text, Text) {
    if db.invitations.row(key) is some(it)
        and it.is_open(tx.now)
        and state.can_no_longer_invite(db, tx, key.0, it.sender_id) {
      state.is_ending(db.invitations.row(key), result.row(key))
    } else {
      identical(result.row(key), db.invitations.row(key))
    }
  }

  lapsed = db.invitations.all()
    .to_list()
    .filter(((key, it)) => it.is_open(tx.now) and has_lapsed(db, tx.members, key.0, it))
  var rows = copy db.invitations
  end(edit rows, lapsed.map(((key, _)) => key))
  rows
}

// The sender is always found, since an account that has been used is never removed.
pub fn has_lapsed(db: State, everyone: Members, child_id: Str, invitation: Invitation) -> Bool {
  sender = everyone.get(invitation.sender_id) else return false
  is_leader = sender.role >= Role.leader.rank()
  sender.disabled or not access.may_invite(db, child_id, invitation.sender_id, is_leader)
}

pub fn end(edit rows: Invitations, keys: [(Text, Text)]) {
  claim has_ended_just(keys, old rows, rows)

  for done, key in keys {
    invariant has_ended_just(keys[..done], old rows, rows)

    _ = rows.update(key, it => { it.has_ended = true })
  }
}

spec fn has_ended_just(keys: [(Text, Text)], before: Invitations, after: Invitations) -> Bool {
  after.has_same_origin(before) and every key: (Text, Text) {
    if keys.has(key) and before.row(key) is not none {
      state.is_ending(before.row(key), after.row(key))
    } else {
      identical(after.row(key), before.row(key))
    }
  }
}
