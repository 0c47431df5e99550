// The accounts that are tied to a child. People join them through invitations.stet.
part invitations

import calls { Seen }
import email { Email }
import server/backend { After, Now, Staff, Tx, User }
import server/members { Members }
import server/rate
import server/store
import ../share/consent { Seat }
import ./access { Viewer }
import ./letters { Letter }
import ./older_data
import ./roles
import ./state { Ending, Invitation, InvitationIndexes, State }

pub data Relative { key id: Text, name: Text, email: Text, seat: Seat }

pub data Family {
  relatives: List<Relative>,
  invitees: List<Invitee>,
  may_invite: Bool,
  may_unlink: Bool,
}

export query of_child(user: User, db: State, now: Now, child_id: Text) -> Family {
  viewer = access.viewer(db, user, now)
  saved = access.child(db, viewer, child_id)
  Family {
    relatives: db.family_of(child_id)
      .map(((id, seat)) => Relative { id, name: db.name_of(id), email: db.email_of(id), seat }),
    invitees: invitees_for(db, viewer, child_id, now),
    may_invite: access.invitation_refusal(db, viewer, saved) is none,
    may_unlink: access.may_unlink(db, viewer, saved),
  }
}

// The account loses sight of the child, and its answers stop counting from today. The child's
// invitations go too, since one of them might let the same person back in.
export mutation unlink(_: Staff, edit db: State, edit tx: Tx, child_id: Text, account_id: Text) {
  viewer = access.writer(db, tx)
  if not access.may_unlink(db, viewer, access.child(db, viewer, child_id)) {
    fail calls.forbidden(
      "Only a leader from outside the family can unlink an account, once the child is confirmed."
    )
  }

  if not db.ties.has((child_id, account_id)) {
    fail calls.not_found("That account isn't linked to this child.")
  }

  db.record_amendment(edit tx, child_id, Ending { cause: :account_unlinked, account_id })
  db.ties.remove((child_id, account_id))
  _ = db.invitations.remove_range(:under(child_id))
}
