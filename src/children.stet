// Registering a child, and their place in the club.
import calls { Edit, Seen }
import time { Date }
import unicode
import server/backend { Now, Staff, Tx, User }
import server/private_rows { Private }
import server/store
import ../share/ages { age_on }
import ../share/child { Child, Details, Membership }
import ./access { Viewer }
import ./older_data
import ./state { Ending, Registration, State }

// Anyone can join and register, so this keeps one account from flooding the leaders.
const max_pending = 10

export query mine(user: User, db: State, now: Now) -> List<Child> {
  access.own_children(db, access.viewer(db, user, now))
}

export query list(user: User, db: State, now: Now) -> List<Child> {
  access.children(db, access.viewer(db, user, now))
}

// If two parents each registered the same child, one's no wouldn't block the other's yes. So a
// leader is shown the `lookalikes`, which have the same name or the same birth date.
pub data Profile { child: Child, may_amend: Bool, lookalikes: List<Child> }

export query profile(user: User, db: State, now: Now, id: Text) -> Profile {
  viewer = access.viewer(db, user, now)
  saved = access.child(db, viewer, id)
  lookalikes = access.children(db, viewer).filter(other => {
    other.id != id
      and (other.details.born == saved.details.born or have_same_name(other.details, saved.details))
  })

  Profile { child: saved, may_amend: access.may_amend(db, viewer, saved), lookalikes }
}

fn have_same_name(one: Details, other: Details) -> Bool {
  unicode.name_key(one.name) == unicode.name_key(other.name)
}

export mutation register(edit db: State, edit tx: Tx, details: Details) -> Text {
  viewer = access.writer(db, tx)
  if not access.may_register(db, viewer) {
    fail calls.forbidden("This is a young person's account, so it can't register a child.")
  }

  check_birth_date(details.born, viewer.today)
  check_room_for(db, viewer, details)

  id = tx.new_id()
  db.children.insert(id, Private(id, Registration { details, membership: :pending }))
  db.ties.insert((id, viewer.id), :parent)
  id
}

fn check_birth_date(born: Date, today: Date) {
  if born > today {
    fail calls.invalid("A birth date can't be in the future.", field: "born")
  }

  if age_on(born, today) > 25 {
    fail calls.invalid("That would make them over 25. Check the year.", field: "born")
  }
}

fn check_room_for(db: State, viewer: Viewer, details: Details) {
  siblings = access.own_children(db, viewer)
  check_name_is_new(siblings, details)
  if siblings.count(it => it.membership is :pending) >= max_pending {
    fail calls.invalid("Wait for a leader to confirm the children you've already registered.")
  }
}

fn check_name_is_new(siblings: [Child], details: Details) {
  if siblings.any(it => have_same_name(it.details, details)) {
    fail calls.invalid("You've already registered a child with that name.", field: "name")
  }
}

// Whatever is changed is checked as it would be in a new registration.
export mutation correct(edit db: State, edit tx: Tx, id: Text, change: Edit<Details>) -> Details {
  viewer = access.writer(db, tx)
  saved = access.child_to_amend(db, viewer, id)
  details = change.over(saved.details)
  if details.born != saved.details.born { check_birth_date(details.born, viewer.today) }
  own = access.own_children(db, viewer)
  if own.has(saved) and not have_same_name(details, saved.details) {
    check_name_is_new(own, details)
  }

  if saved.membership is not :pending { db.record_amendment(edit tx, id) }
  db.put_child(id, details, saved.membership)
  prove state.membership_in((old db).children.row(id)) == saved.membership
  prove state.membership_in(db.children.row(id)) == saved.membership
  details
}

// Confirms a registration, or takes back a child who has left. The leader vouches for the birth
// date that they saw, so this is refused if the parent has changed it since.
export mutation admit(_: Staff, edit db: State, edit tx: Tx, seen: Seen<Child>) {
  (viewer, id) = (access.writer(db, tx), seen.value.id)
  saved = access.child_to_amend(db, viewer, id)
  seen.check_unchanged(saved)
  match saved.membership {
    :member(_) => {}
    :pending => db.put_child(id, saved.details, :member(viewer.today))
    :left(since, _) => {
      db.record_amendment(edit tx, id, older_data.missed_leaving())
      db.put_child(id, saved.details, :member(since))
    }
  }

  prove viewer.today == (old db).today(tx.now)
  prove db.children.differs_only_at((old db).children, id)
  prove state.membership_in((old db).children.row(id)) == saved.membership
  prove state.membership_in(db.children.row(id)) == match saved.membership {
    :pending => Membership.member(viewer.today)
    :member(since) | :left(since, _) => Membership.member(since)
  }
}

// Nobody answers or skips for a child who is pending or has left.
pub fn check_is_in_club(subject: Child) {
  if subject.membership is not :member(_) {
    fail calls.invalid("{subject.details.name} isn't in the club at the moment.")
  }
}

// Takes a child off the register from today. Earlier days keep them. Their yeses and invitations
// end.
export mutation mark_as_left(_: Staff, edit db: State, edit tx: Tx, seen: Seen<Child>) {
  (viewer, id) = (access.writer(db, tx), seen.value.id)
  saved = access.child_to_amend(db, viewer, id)
  seen.check_unchanged(saved)
  :member(since) = saved.membership else fail calls.invalid("That child isn't in the club.")
  db.record_amendment(edit tx, id, Ending { cause: :child_left })
  db.put_child(id, saved.details, :left(since, viewer.today))
  _ = db.invitations.remove_range(:under(id))
  prove viewer.today == (old db).today(tx.now)
  prove db.children.differs_only_at((old db).children, id)
  prove state.membership_in((old db).children.row(id)) == Membership.member(since)
  prove state.membership_in(db.children.row(id)) == Membership.left(since, viewer.today)
}

// A parent withdraws a pending registration, or a leader turns it down.
export mutation remove(edit db: State, edit tx: Tx, seen: Seen<Child>) {
  id = seen.value.id
  saved = access.child_to_amend(db, access.writer(db, tx), id)
  seen.check_unchanged(saved)
  if saved.membership is not :pending {
    fail calls.invalid("A confirmed child's record is kept. Mark them as having left instead.")
  }

  remove_rows_of(edit db.ties, id)
  remove_rows_of(edit db.amendments, id)
  db.children.remove(id)
}

// This is `remove_range`, with the first claim added. The proof about the queues needs that.
fn remove_rows_of<V: store.Row + Copy + Owned, By: store.Indexes<(Text, Text), V>>(
  edit rows: store.Table<(Text, Text), V, store.InMemory, By>,
  child_id: Text,
) {
  claim rows.has_same_origin(old rows)
  claim every key: (Text, Text) {
    if key.0 == child_id {
      rows.row(key) is none
    } else {
      identical(rows.row(key), (old rows).row(key))
    }
  }

  keys = rows.keys_in(:under(child_id))
  for done, key in keys {
    invariant rows.has_same_origin(old rows)
    invariant every other: (Text, Text) {
      if keys[..done].has(other) {
        rows.row(other) is none
      } else {
        identical(rows.row(other), (old rows).row(other))
      }
    }

    rows.remove(key)
  }
}
