// Invitations to a child's family: sending, canceling, accepting and ending them. This is a part of
// family.stet, so the page calls these as `Server.family.invite` and so on.
part of family

pub const invitation_life = 336h
pub const max_invitations = 5

// Each invitation is a mail to any address. This is enough for all of ten children's at once.
const invitation_rate = rate.Rate { name: "invitations", n: 50, per: 24h }

fn invitations_for(db: State, child_id: Str) -> List<((Text, Text), Invitation)> {
  db.invitations.all().under(child_id).to_list()
}

// ## For the family

// One that has ended is listed until it would have expired, so that the family can send another.
pub data Invitee { key email: Text, seat: Seat, is_open: Bool, may_cancel: Bool }

fn invitees_for(db: State, viewer: Viewer, child_id: Str, now: Moment) -> List<Invitee> {
  unexpired = invitations_for(db, child_id).filter(((_, it)) => now < it.expires)
  unexpired.map(((key, invitation)) => Invitee {
    email: key.1,
    seat: invitation.seat,
    is_open: invitation.is_open(now),
    may_cancel: access.may_cancel(db, viewer, child_id, invitation),
  })
}

// Counting needs a port, which a transaction can't use. So this returns `After`.
export mutation invite(
  user: User,
  child_id: Text,
  seat: Seat,
  address: Email,
) -> After<Inviting, ()> {
  if not access.may_mail_freely(user) and not rate.spend(invitation_rate, user.id, 1) {
    fail calls.invalid("You've sent too many invitations. Try again tomorrow, or ask a leader.")
  }

  After(Inviting { child_id, seat, address })
}

data Inviting { child_id: Text, seat: Seat, address: Email }

Inviting is backend.Change {
  fn save(self, _: User, edit db: State, edit tx: Tx) {
    send_invitation(edit db, edit tx, @child_id, @seat, @address)
  }
}

// This goes the same way whether or not the address has an account, so it can't be used to look
// for members.
fn send_invitation(edit db: State, edit tx: Tx, child_id: Str, seat: Seat, address: Email) {
  viewer = access.writer(db, tx)
  saved = access.child(db, viewer, child_id)
  if access.invitation_refusal(db, viewer, saved) is some(reason) { fail calls.forbidden(reason) }

  to = "{address}".lower_ascii()
  if to == db.email_of(viewer.id) {
    fail calls.invalid(
      "That's your own address. Each person needs one of their own.",
      field: "address",
    )
  }

  check_invitee(db, tx, child_id, seat, to)
  (child_name, expires) = (saved.details.name, tx.now + invitation_life)
  db.invitations.put((child_id, to), Invitation { child_name, seat, sender_id: viewer.id, expires })
  letters.post(edit tx, Letter {
    to,
    subject: "You're invited to give your own answers",
    text: "{db.name_of(viewer.id)} has invited you to answer the consent forms of {db.club.name}. To accept, sign in or create an account with this address within two weeks.",
  })
}

fn check_invitee(db: State, tx: Tx, child_id: Str, seat: Seat, address: Str) {
  if db.family_of(child_id).any(((id, _)) => db.email_of(id) == address) {
    fail calls.invalid(
      "That address is already in this family. Each person needs their own.",
      field: "address",
    )
  }

  if db.invitations.get((child_id, address)) is some(earlier) and earlier.is_open(tx.now) {
    fail calls.invalid("That address has already been invited.", field: "address")
  }

  waiting = invitations_for(db, child_id).filter(((_, it)) => it.is_open(tx.now))
  if seat is :young_person
      and (db.has_own_account(child_id) or waiting.any(((_, it)) => it.seat == seat)) {
    fail calls.invalid("This child already has an account or an invitation of their own.")
  }

  if waiting.size >= max_invitations {
    fail calls.invalid("Cancel one of the other invitations first.")
  }
}

export mutation cancel_invitation(edit db: State, edit tx: Tx, child_id: Text, address: Text) {
  viewer = access.writer(db, tx)
  _ = access.child(db, viewer, child_id)
  invitation = db.invitations.get((child_id, address))
    else fail calls.not_found("That invitation has already been answered or canceled.")
  if not access.may_cancel(db, viewer, child_id, invitation) {
    fail calls.forbidden(
      "Only its sender or a leader from outside the family can cancel an invitation."
    )
  }

  db.invitations.remove((child_id, address))
}

// ## For the person who was invited

pub data Offer { key child_id: Text, child_name: Text, seat: Seat, sender: Text }

fn offer_for(db: State, child_id: Str, invitation: Invitation) -> Offer {
  Invitation { child_name, seat, sender_id, .. } = invitation
  Offer { child_id, child_name, seat, sender: db.name_of(sender_id) }
}

export query offers(user: User, db: State, now: Now) -> List<Offer> {
  mine = access.invitations_to(db, access.viewer(db, user, now))
  mine.filter(((_, it)) => it.is_open(now)).map(((key, it)) => offer_for(db, key.0, it))
}

export mutation accept(edit db: State, edit tx: Tx, seen: Seen<Offer>) {
  child_id = seen.value.child_id
  key = (child_id, db.email_of(tx.user_id))
  invitation = db.invitations.get(key) else fail no_longer_open()
  if not invitation.is_open(tx.now) { fail no_longer_open() }

  seen.check_unchanged(offer_for(db, child_id, invitation))
  check_seat_is_free(db, tx.user_id, child_id, invitation.seat)

  db.record_amendment(edit tx, child_id, older_data.missed_unlinking(tx.user_id))
  db.ties.insert((child_id, tx.user_id), invitation.seat)
  db.invitations.remove(key)
}

fn no_longer_open() -> calls.CallError {
  calls.not_found("That invitation is no longer open. Ask to be invited again.")
}

fn check_seat_is_free(db: State, account_id: Str, child_id: Str, seat: Seat) {
  if db.ties.has((child_id, account_id)) { fail calls.invalid("You're already in this family.") }
  if db.is_young_person(account_id)
      or (seat is :young_person and db.ties.count_by(it => it.account, account_id) > 0) {
    fail calls.invalid(
      "A young person needs an account that's theirs alone, and this one already answers for someone."
    )
  }

  if seat is :young_person and db.has_own_account(child_id) {
    fail calls.invalid("This child already has an account of their own.")
  }
}

export mutation decline(edit db: State, edit tx: Tx, child_id: Text) {
  key = (child_id, db.email_of(tx.user_id))
  if not db.invitations.has(key) { fail no_longer_open() }
  db.invitations.remove(key)
}

// ## Ending those whose sender could no longer send them
// This is part of every change, so the ending is saved whatever brought it about, and restoring the
// sender can't undo it.

pub type Invitations = store.Table<(Text, Text), Invitation, store.InMemory, InvitationIndexes>

// Returns the invitations as they have to be after a change.
pub fn settled_invitations(db: State, tx: Tx) -> Invitations {
  claim result.has_same_origin(db.invitations)
  claim every key: (Text, Text) {
    if db.invitations.row(key) is some(it)
        and it.is_open(tx.now)
        and state.can_no_longer_invite(db, tx, key.0, it.sender_id) {
      state.is_ending(db.invitations.row(key), result.row(key))
    } else {
      identical(result.row(key), db.invitations.row(key))
    }
  }

  lapsed = db.invitations.all()
    .to_list()
    .filter(((key, it)) => it.is_open(tx.now) and has_lapsed(db, tx.members, key.0, it))
  var rows = copy db.invitations
  end_invitations(edit rows, lapsed.map(((key, _)) => key))
  rows
}

// The sender is always found, since an account that has been used is never removed.
pub fn has_lapsed(db: State, everyone: Members, child_id: Str, invitation: Invitation) -> Bool {
  sender = everyone.get(invitation.sender_id) else return false
  is_leader = roles.is_leader(sender.role)
  sender.disabled or not access.may_invite(db, child_id, invitation.sender_id, is_leader)
}

pub fn end_invitations(edit rows: Invitations, keys: [(Text, Text)]) {
  claim has_ended_just(keys, old rows, rows)

  for done, key in keys {
    invariant has_ended_just(keys[..done], old rows, rows)

    _ = rows.update(key, it => { it.has_ended = true })
  }
}

spec fn has_ended_just(keys: [(Text, Text)], before: Invitations, after: Invitations) -> Bool {
  after.has_same_origin(before) and every key: (Text, Text) {
    if keys.has(key) and before.row(key) is not none {
      state.is_ending(before.row(key), after.row(key))
    } else {
      identical(after.row(key), before.row(key))
    }
  }
}
