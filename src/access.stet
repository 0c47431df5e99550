// Who may see and do what. Queries and mutations get their rows from these functions, and don't
// test the user themselves.
import calls
import time { Date }
import unicode
import server/backend { Tx, User }
import server/private_rows { Private }
import ../share/child { Child }
import ../share/consent { Seat }
import ../share/listing { Listing }
import ./facts
import ./roles { Role }
import ./state { Activity, Answer, Ending, Invitation, SkipEntry, SkipLog, State }

// Who is asking, and when. Only this module can make one, so no query can ask as someone else.
pub check Viewer { pub readonly id: Text, pub readonly is_leader: Bool, pub readonly today: Date }

pub fn viewer(db: State, user: User, now: Moment) -> Viewer {
  claim result.id == user.id and result.is_leader == (user.role >= Role.leader.rank())
  claim result.today == db.today(now)

  Viewer { id: user.id, is_leader: roles.is_leader(user.role), today: db.today(now) }
}

// The same for a mutation, whose rules go by its transaction.
pub fn writer(db: State, tx: Tx) -> Viewer {
  Viewer { id: tx.user_id, is_leader: roles.is_leader(tx.role), today: db.today(tx.now) }
}

// The queues take every family into account, whoever made the change, and so does an upgrade. A
// claim in main.stet keeps this from any other use.
pub fn registrar(db: State, now: Moment) -> Viewer {
  Viewer { id: "", is_leader: true, today: db.today(now) }
}

// A leader sees every child, and anyone else just those in their own family.
fn may_see(db: State, viewer: Viewer, child_id: Str) -> Bool {
  viewer.is_leader or db.seat_of(child_id, viewer.id) is not none
}

// Each private row's owner is a child. This is the only way for a query to look inside one.
pub fn open<T>(db: State, viewer: Viewer, stored: Private<T>) -> read T? {
  from stored

  claim (result is not none) == (viewer.is_leader or db.ties.has((stored.owner, viewer.id)))

  if not may_see(db, viewer, stored.owner) { return none }
  stored.read(private_rows.read_as(stored.owner))
}

// ## Children

// A stranger gets the same refusal whether or not the child exists.
pub fn child(db: State, viewer: Viewer, id: Str) -> Child {
  claim if succeeds {
    facts.may_see(db, viewer, id) and facts.saved_child(db, id) == result
  }

  if db.children.get(id) is some(stored)
      and stored.owner == id
      and open(db, viewer, stored) is some(found) {
    return Child { id, details: found.details, membership: found.membership }
  }

  fail calls.not_found("We can't find that child. Their registration may have been removed.")
}

// A parent's children, or a young person's own record.
pub fn own_children(db: State, viewer: Viewer) -> List<Child> {
  claim if succeeds {
    (every it in result {
      facts.saved_child(db, it.id) == it and db.ties.has((it.id, viewer.id))
    })
      and (every id: Text {
        if db.ties.has((id, viewer.id)) {
          any it in result { it.id == id }
        }
      })
      and result.all_distinct(it => it.id)
  }

  keys = db.ties.all_with_key(it => it.account, viewer.id).keys()
  keys.map(((child_id, _)) => child(db, viewer, child_id))
}

// Every child for a leader, and their own for anyone else, in order of name.
pub fn children(db: State, viewer: Viewer) -> List<Child> {
  claim if succeeds { facts.are_visible_children(result, db, viewer) }

  visible = if viewer.is_leader {
    db.children.all().keys().map(id => child(db, viewer, id))
  } else {
    own_children(db, viewer)
  }

  visible.sorted_by(it => unicode.name_key(it.details.name))
}

// A child's record as it was until the amendment with this `id`, which was made on `day`.
pub data FormerRecord {
  id: Text,
  day: Date,
  child: Child,
  family: List<(Text, Seat)>,
  ending: Ending?,
}

// The oldest comes first.
pub fn former_records(db: State, viewer: Viewer, child_id: Str) -> List<FormerRecord> {
  claim if facts.may_see(db, viewer, child_id) { facts.are_former_records(result, db, child_id) }

  if not may_see(db, viewer, child_id) { return [] }
  db.amendments.keys_in(:under(child_id)).map(key => former_record_at(db, viewer, key))
}

fn former_record_at(db: State, viewer: Viewer, key: (Text, Text)) -> FormerRecord {
  claim facts.former_record(db, key) == result

  if db.amendments.get(key) is some(amendment)
      and open(db, viewer, amendment.former_registration) is some(found) {
    subject = Child { id: key.0, details: found.details, membership: found.membership }
    return FormerRecord {
      id: key.1,
      day: amendment.day,
      child: subject,
      family: amendment.former_family,
      ending: amendment.ending,
    }
  }

  panic("the store's rules file each amendment under its child")
}

pub fn may_register(db: State, viewer: Viewer) -> Bool { not db.is_young_person(viewer.id) }

// To `amend` is to change a child's details or membership, or remove a pending registration.
// A parent who could still do that after it's confirmed could get round a no.
pub fn may_amend(db: State, viewer: Viewer, saved: Child) -> Bool {
  is_family = db.seat_of(saved.id, viewer.id) is not none
  if is_family { saved.membership is :pending } else { viewer.is_leader }
}

pub fn child_to_amend(db: State, viewer: Viewer, id: Str) -> Child {
  saved = child(db, viewer, id)
  if not may_amend(db, viewer, saved) {
    fail calls.forbidden(
      "This registration has been confirmed, so only a leader from outside the family can change it."
    )
  }

  saved
}

// ## Families

pub fn may_unlink(db: State, viewer: Viewer, saved: Child) -> Bool {
  saved.membership is not :pending and may_amend(db, viewer, saved)
}

// A young person who is a leader could otherwise have a friend answer as their parent.
pub fn may_invite(db: State, child_id: Str, account_id: Str, is_leader: Bool) -> Bool {
  if db.seat_of(child_id, account_id) is some(seat) { seat is :parent } else { is_leader }
}

// A leader may have the whole club to invite in one day.
pub fn may_mail_freely(user: User) -> Bool { roles.is_leader(user.role) }

// Returns why the viewer may not invite someone to this child's family, or none if they may.
pub fn invitation_refusal(db: State, viewer: Viewer, saved: Child) -> Text? {
  if not may_invite(db, saved.id, viewer.id, viewer.is_leader) {
    return "Only a parent or a leader from outside the family can invite someone."
  }

  if saved.membership is :member(_) {
    none
  } else {
    "Nobody can be invited until the child is in the club."
  }
}

// If any parent could cancel one, they could keep another parent from ever having a say. That goes
// for a parent who is a leader too.
pub fn may_cancel(db: State, viewer: Viewer, child_id: Str, invitation: Invitation) -> Bool {
  invitation.sender_id == viewer.id
    or (viewer.is_leader and db.seat_of(child_id, viewer.id) is none)
}

// A disabled account can't say no. So a leader mustn't disable anyone who is in one of their own
// families, or has been invited to one. An invitation counts until it expires, even if it has
// ended.
pub fn may_disable(db: State, leader_id: Str, account_id: Str, now: Moment) -> Bool {
  claim result == every child_id: Text {
    if db.ties.has((child_id, leader_id)) { not is_in_or_invited(db, child_id, account_id, now) }
  }

  own_ties = db.ties.all_with_key(it => it.account, leader_id).keys()
  not own_ties.any(((child_id, _)) => is_in_or_invited(db, child_id, account_id, now))
}

fn is_in_or_invited(db: State, child_id: Str, account_id: Str, now: Moment) -> Bool {
  db.ties.has((child_id, account_id))
    or (db.invitations.get((child_id, db.email_of(account_id))) is some(it) and now < it.expires)
}

pub fn invitations_to(db: State, viewer: Viewer) -> List<((Text, Text), Invitation)> {
  db.invitations.all_with_key(it => it.email, db.email_of(viewer.id)).to_list()
}

// ## Activities
// They say where children will be and when, so just having an account isn't enough to see them.

pub fn may_see_activities(db: State, viewer: Viewer) -> Bool {
  claim if succeeds { result == facts.may_see_activities(db, viewer) }

  viewer.is_leader or own_children(db, viewer).any(it => it.membership is :member(_))
}

fn listing_of(db: State, viewer: Viewer, id: Str, saved: Activity) -> Listing {
  Activity { terms, notice, canceled, places } = saved
  Listing {
    id,
    terms,
    notice,
    canceled,
    places,
    may_edit: viewer.is_leader and not db.is_answered(id),
  }
}

pub fn activity(db: State, viewer: Viewer, id: Str) -> Listing {
  claim if succeeds {
    facts.may_see_activities(db, viewer) and result.id == id and facts.is_saved_activity(db, result)
  }

  if may_see_activities(db, viewer) and db.activities.get(id) is some(saved) {
    return listing_of(db, viewer, id, saved)
  }

  fail calls.not_found("We can't find that activity. It may have been deleted.")
}

// These are in the order that they begin.
pub fn activities(db: State, viewer: Viewer) -> List<Listing> {
  claim if succeeds {
    every it in result { facts.is_saved_activity(db, it) }
  }

  claim if succeeds {
    if facts.may_see_activities(db, viewer) {
      every id: Text {
        if db.activities.has(id) {
          any it in result { it.id == id }
        }
      }
    } else {
      result.is_empty()
    }
  }

  if not may_see_activities(db, viewer) { return [] }
  all = db.activities.all().to_list().map(((id, saved)) => listing_of(db, viewer, id, saved))
  all.sorted_by(it => (it.terms.schedule.first_day, it.terms.schedule.starts))
}

pub fn coming_activities(db: State, viewer: Viewer) -> List<Listing> {
  claim if succeeds and facts.may_see_activities(db, viewer) {
    facts.has_coming_activities(result, db, viewer.today)
  }

  activities(db, viewer).filter(it => not it.sessions_from(viewer.today).is_empty())
}

// ## Answers

// Each comes with its id, and the oldest comes first.
pub fn answers(db: State, viewer: Viewer, activity_id: Str, child_id: Str) -> List<(Text, Answer)> {
  claim if facts.may_see(db, viewer, child_id) {
    facts.are_saved_answers(result, db, activity_id, child_id)
  }

  if not may_see(db, viewer, child_id) { return [] }
  db.answers.keys_in(:under((activity_id, child_id)))
    .map(key => (key.2, answer_at(db, viewer, key)))
}

fn answer_at(db: State, viewer: Viewer, key: (Text, Text, Text)) -> Answer {
  claim facts.saved_answer(db, key) == result

  if db.answers.get(key) is some(stored) and open(db, viewer, stored) is some(answer) {
    return answer
  }

  panic("the store's rules file each answer under its child")
}

// Each answer for a child, with its activity's title. A family keeps these after they've left.
pub fn all_answers(db: State, viewer: Viewer, child_id: Str) -> List<(Text, Answer)> {
  var found = List<(Text, Answer)>()
  for row in db.activities.all() {
    for (_, answer) in answers(db, viewer, row.key(), child_id) {
      found.push((row.value().terms.title, answer))
    }
  }

  found
}

pub fn seat_to_answer_in(db: State, viewer: Viewer, child_id: Str) -> Seat {
  db.seat_of(child_id, viewer.id) else fail calls.forbidden(
    "Only a child and their parents can answer, each from their own account."
  )
}

// ## Skips

// One child's logs for one activity, by the session's date.
pub fn skips(db: State, viewer: Viewer, activity_id: Str, child_id: Str) -> Map<Date, SkipLog> {
  claim if facts.may_see(db, viewer, child_id) {
    facts.are_saved_skips(result, db, activity_id, child_id)
  }

  if not may_see(db, viewer, child_id) { return Map() }
  keys = db.skips.keys_in(:under((child_id, activity_id)))
  var logs = Map<Date, SkipLog>()
  for done, key in keys {
    invariant every day: Date {
      if keys[..done].has((child_id, activity_id, day)) {
        logs.get(day) == facts.saved_skips(db, (child_id, activity_id, day))
      } else {
        not logs.has(day)
      }
    }

    logs[key.2] = skip_log_at(db, viewer, key)
  }

  logs
}

// Each skip and undo for a child, with its session's date, even if the activity has been deleted.
pub fn all_skips(db: State, viewer: Viewer, child_id: Str) -> List<(Date, SkipEntry)> {
  if not may_see(db, viewer, child_id) { return [] }
  db.skips.keys_in(:under(child_id))
    .flat_map(key => skip_log_at(db, viewer, key).entries.map(entry => (key.2, copy entry)))
}

pub fn skip_log_at(db: State, viewer: Viewer, key: (Text, Text, Date)) -> SkipLog {
  claim facts.saved_skips(db, key) == result

  if db.skips.get(key) is some(stored) and open(db, viewer, stored) is some(log) { return log }
  panic("the store's rules file each skip under its child")
}
