// What people do in a scene. A helper whose name ends in "ing" only returns the call, for a scene
// to send late, twice or from the wrong account.
import calls { Edit, ExportCall, Seen }
import email { Email }
import time { Date }
import server/scenarios { TestClient }
import ../../share/ages { Ages }
import ../../share/child { Child, Details }
import ../../share/consent { Choice, Seat }
import ../../share/queue { Places }
import ../../share/skipping { Move, Plan }
import ../../share/terms { Terms }
import ../account { joined, signed_in }
import ../activities
import ../answers
import ../children
import ../club { Settings }
import ../family
import ../people { id_of }
import ../planning
import ../skips
import ./readings { form_of, own_child }
import ./samples { march }

// ## Joining a family

// Returns the parent's new child, who is still pending.
pub fn registered(parent: TestClient, details: Details) -> Child {
  own_child(parent, parent.send(Server.children.register(details)))
}

// Returns the id of a child whom a leader has confirmed.
pub fn enrolled(parent: TestClient, details: Details) -> Text {
  child = registered(parent, details)
  signed_in("admin").send(Server.children.admit(Seen.of(child)))
  child.id
}

pub fn inviting(child_id: Str, seat: Seat, name: Str) -> ExportCall<()> {
  Server.family.invite(child_id, seat, Email.read("{name}@example.com") else never)
}

pub fn accepting(person: TestClient) -> ExportCall<()> {
  Server.family.accept(Seen.of(person.send(Server.family.offers())[0]))
}

// Has someone join, and accept this parent's invitation.
pub fn linked(parent: TestClient, child_id: Str, seat: Seat, name: Str) -> TestClient {
  person = joined(name)
  parent.send(inviting(child_id, seat, name))
  person.send(accepting(person))
  person
}

pub fn unlinking(child_id: Str, name: Str) -> ExportCall<()> {
  family = signed_in("admin").send(Server.family.of_child(child_id))
  Server.family.unlink(
    child_id,
    (family.relatives.first_where(it => it.name == name) else never).id,
  )
}

pub fn link_parent(child_id: Str, name: Str) {
  signed_in("admin").send(inviting(child_id, :parent, name))
  signed_in(name).send(accepting(signed_in(name)))
}

// ## Answering and skipping
// People go by name here, and sign in afresh for each call.

// The call that this person's form would send.
pub fn answering(
  name: Str,
  child_id: Str,
  choice: Choice,
  title: Str = "Climbing",
) -> ExportCall<()> {
  question = form_of(name, child_id, title).question else panic("they have no say")
  Server.answers.give(Seen.of(question), choice)
}

pub fn say(name: Str, child_id: Str, choice: Choice, title: Str = "Climbing") {
  signed_in(name).send(answering(name, child_id, choice, title))
}

// The call for this move on a day in March, from a form that's up to date. It checks whether the
// form offers the move.
pub fn moving(
  name: Str,
  child_id: Str,
  move: Move,
  day: Int,
  title: Str = "Climbing",
  is_offered: Bool = true,
) -> ExportCall<()> {
  form = form_of(name, child_id, title)
  plan = form.plans.first_where(it => it.day == march(day)) else panic("they have no say then")
  expect (plan.next_move == move) == is_offered
  Server.skips.make(form.activity.id, child_id, Seen.of(Plan { ..plan, next_move: move }))
}

pub fn skip(name: Str, child_id: Str, day: Int, title: Str = "Climbing") {
  signed_in(name).send(moving(name, child_id, :skip, day, title))
}

pub fn undo(name: Str, child_id: Str, day: Int, title: Str = "Climbing") {
  signed_in(name).send(moving(name, child_id, :undo, day, title))
}

// A call for a date that isn't on the sender's form.
pub fn made_up(
  activity_id: Str,
  child_id: Str,
  day: Int,
  next_move: Move = :skip,
) -> ExportCall<()> {
  plan = Plan { day: march(day), next_move, stake: :nothing, moves_made: 0 }
  Server.skips.make(activity_id, child_id, Seen.of(plan))
}

// ## What a leader does

// Has a leader list an activity, and returns its id.
pub fn listed(terms: Terms, places: Places? = none) -> Text {
  signed_in("admin").send(Server.planning.add(terms, places: places))
}

pub fn set_places(activity_id: Str, places: Places?) {
  leader = signed_in("admin")
  change = Edit.of(leader.send(Server.activities.one(activity_id)).places, places)
  _ = leader.send(Server.planning.set_places(activity_id, change))
}

pub fn set_canceled(activity_id: Str, days: [Int], is_canceled: Bool) {
  signed_in("admin").send(Server.planning.set_canceled(activity_id, days.map(march), is_canceled))
}

fn saved(child_id: Str) -> Child {
  signed_in("admin").send(Server.children.profile(child_id)).child
}

pub fn correct_birth_date(child_id: Str, born: Date) {
  details = saved(child_id).details
  change = Edit.of(details, Details { ..details, born })
  _ = signed_in("admin").send(Server.children.correct(child_id, change))
}

pub fn mark_as_left(child_id: Str) {
  signed_in("admin").send(Server.children.mark_as_left(Seen.of(saved(child_id))))
}

pub fn take_back(child_id: Str) {
  signed_in("admin").send(Server.children.admit(Seen.of(saved(child_id))))
}

pub fn set_disabled(name: Str, is_disabled: Bool) {
  leader = signed_in("admin")
  leader.send(Server.people.set_disabled(id_of(leader, name), is_disabled))
}

pub fn made_leader(name: Str) -> TestClient {
  admin = signed_in("admin")
  admin.send(Server.people.set_role(id_of(admin, name), :leader))
  signed_in(name)
}

pub fn set_ages(leader: TestClient, agree: Int, alone: Int, zone: Text? = none) {
  saved = leader.send(Server.club.settings())
  wanted = Settings { ..saved, ages: Ages { agree, alone }, time_zone: zone else saved.time_zone }
  _ = leader.send(Server.club.update(Edit.of(saved, wanted)))
}

pub fn set_time_zone(leader: TestClient, time_zone: Str) {
  saved = leader.send(Server.club.settings())
  _ = leader.send(Server.club.update(Edit.of(saved, Settings { ..saved, time_zone })))
}
