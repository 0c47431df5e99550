import calls { Edit, Seen }
import server/access_test { Customer }
import server/request_search
import server/scenarios { TestClient, anonymous, checkpoint }
import server/two_worlds
import ../share/child { Details }
import ./account { joined, mailed_code, signed_in }
import ./activities
import ./answers
import ./children
import ./family
import ./helpers/actions {
  accepting, answering, enrolled, inviting, linked, listed, moving, registered, unlinking,
}
import ./helpers/readings { own_child }
import ./helpers/samples { climbing, day, ivy, jon, maya, terms_of, theo }
import ./main { play }
import ./people { id_of, invited }
import ./planning
import ./reminders
import ./reset
import ./skips

// This fails if a user can see or change what's another's, or use what's only for leaders. It finds
// each export by itself. Whatever the app is meant to share is listed here.
test "each route keeps users apart" with scenarios {
  set_time_limit(5m)
  access_test.run(play_with_activity, set_up_users, [
    :shared("/_calls/account/join"),
    :shared("/_calls/reset/*"),

    // Every family gets the same activities. The two-worlds tests below show that these replies say
    // nothing about another family, and nothing at all to someone outside the club.
    :shared_reply("/_calls/activities/list"),
    :shared_reply("/_calls/activities/one"),
  ])
}

// Each seed takes about 40 seconds.
type FewSeeds = request_search.Seed where it < 8

test "no sequence of requests breaks a rule or panics" (seed: FewSeeds) with scenarios {
  set_time_limit(10m)

  // The search can't read a mailed code, so reset.tests has a scene for that route.
  request_search.run(play_with_activity, seed, set_up_for_search, except: [
    "POST /_calls/reset/set_password",
  ])
}

// The search can only replay a withdrawal if it comes this early.
fn set_up_for_search(name: Str) -> Customer {
  admin = signed_in("admin")
  admin.send(Server.people.invite("typo-{name}", "typo-{name}@example.com", :member))
  admin.send(Server.people.withdraw(id_of(admin, "typo-{name}")))
  var customer = set_up_users(name)
  customer.staff.push(admin)
  customer
}

// The first test lets a `:shared` route send anything. This one plays a scene twice, changing only
// a secret, and fails if any route then sends an outsider something different.
test "only staff can tell what a member's email address is" with scenarios {
  set_time_limit(5m)
  two_worlds.run(play_with_activity, worlds => {
    (admin, (bo, _)) = (signed_in("admin"), invited("bo"))
    theo_id = enrolled(bo, theo())
    _ = worlds.secretly_either(
      owner: admin,
      outsiders: [bo, anonymous()],
      () => admin.post_call(Server.people.invite("Ann", "ann@example.com", :member)),
      () => admin.post_call(Server.people.invite("Ann", "amy@example.com", :member)),
    )

    bo.send(answering("bo", theo_id, :yes, "Drop-in"))
    try_planning([copy bo, anonymous()])
  })
}

test "another family can't tell who is in the club, or what they've answered" with scenarios {
  set_time_limit(5m)
  two_worlds.run(play_with_activity, worlds => {
    (ann, neighbor, stranger) = (joined("ann"), joined("cy"), joined("mal"))
    (theo_id, _) = (enrolled(neighbor, theo()), joined("di"))
    _ = worlds.secretly(owner: ann, outsiders: [neighbor, stranger, anonymous()], () => {
      ann.post_call(answering("ann", enrolled(ann, maya()), :no, "Drop-in"))
    })

    neighbor.send(answering("cy", theo_id, :yes, "Drop-in"))
    reset_password("di")
  })
}

test "a family can tell that a session is full, but not who has filled it" with scenarios {
  set_time_limit(5m)
  two_worlds.run(play_with_one_place, worlds => {
    (ann, neighbor, _) = (joined("ann"), joined("cy"), joined("di"))
    (_, _, maya_id) = (enrolled(ann, ivy()), enrolled(ann, jon()), enrolled(neighbor, maya()))
    yeses = ann.send(Server.answers.mine())
      .map(form => Server.answers.give(Seen.of(form.question else never), :yes))
    _ = worlds.secretly_either(
      owner: ann,
      outsiders: [neighbor, anonymous()],
      () => ann.post_call(yeses[0]),
      () => ann.post_call(yeses[1]),
    )

    neighbor.send(answering("cy", maya_id, :yes))
    expect neighbor.send(Server.answers.mine())[0].sessions[0].spot == :reserve(1)
    try_planning([copy neighbor, anonymous()])
    reset_password("di")
  })
}

test "another family can't tell who has skipped a session, or which" with scenarios {
  set_time_limit(5m)
  two_worlds.run(play_with_one_place, worlds => {
    (ann, neighbor, _) = (joined("ann"), joined("cy"), joined("di"))
    (ivy_id, maya_id) = (enrolled(ann, ivy()), enrolled(neighbor, maya()))
    skipping = moving("ann", ivy_id, :skip, 10)
    _ = worlds.secretly(
      owner: ann,
      outsiders: [neighbor, anonymous()],
      () => ann.post_call(skipping),
    )
    neighbor.send(answering("cy", maya_id, :yes))
    neighbor.send(moving("cy", maya_id, :skip, 10))
    try_planning([copy neighbor, anonymous()])
    reset_password("di")
  })
}

test "only a family that's in the club can tell that there's an activity" with scenarios {
  set_time_limit(5m)
  two_worlds.run(play_with_activity, worlds => {
    (admin, newcomer, leaver) = (signed_in("admin"), invited("mal").0, joined("cy"))
    _ = registered(newcomer, maya())
    child_id = enrolled(leaver, theo())
    late = answering("cy", child_id, :yes, "Drop-in")
    admin.send(Server.children.mark_as_left(Seen.of(own_child(leaver, child_id))))
    outsiders = [newcomer, leaver, anonymous()]
    _ = worlds.secretly(
      owner: admin,
      outsiders: outsiders,
      () => admin.post_call(Server.planning.add(climbing())),
    )
    for outsider in outsiders { expect outsider.send(late) fails _ }
    try_planning(outsiders)
  })
}

// two_worlds can't make up these calls by itself.
fn try_planning(outsiders: [TestClient]) {
  drop_in = copy signed_in("admin").send(Server.activities.list())[0]
  for outsider in outsiders {
    expect outsider.send(Server.planning.add(climbing())) fails _
    expect outsider.send(
      Server.planning.update(drop_in.id, Edit.of(drop_in.terms, climbing()))
    ) fails _
    expect outsider.send(Server.planning.remove(Seen.of(drop_in))) fails _
  }
}

fn reset_password(name: Str) {
  since = checkpoint()
  anonymous().send(Server.reset.send_link("{name}@example.com"))
  anonymous().send(Server.reset.set_password(mailed_code(name, since), "a-password"))
}

// Every family is asked about the same activities.
fn play_with_activity(scene: fn()) {
  play(() => {
    _ = listed(terms_of("Drop-in", "2027-03-01", :daily, "2027-03-20"))
    scene()
  })
}

fn play_with_one_place(scene: fn()) {
  play(() => {
    _ = listed(climbing(), places: 1)
    scene()
  })
}

// List what a lower role may use after `except`, so that a route that's added later is refused too.
const only_for_admins = """
  /_calls/people/* except /_calls/people/list /_calls/people/invite /_calls/people/withdraw
  /_calls/people/set_disabled
  """

// This is called for each of two users, on one server. If the test can't make an export work, it
// prints a line to add here, and a release waits for that.
fn set_up_users(name: Str) -> Customer {
  (user, signed_out, admin) = (joined(name), joined("old-{name}"), signed_in("admin"))
  set_up_people(admin, name)
  expect signed_out.post("/_calls/sign_out", "").status() == 204
  ((clerk, _), (leaver, leaver_id)) =
    (invited("clerk-{name}", :leader), invited("left-{name}", :leader))
  relatives = set_up_family(user, name)
  admin.send(Server.people.withdraw(id_of(admin, "slow-3-{name}")))
  set_up_planning(admin)
  Customer {
    people: relatives,
    staff: [copy admin, copy clerk],  // They may see every user's data.
    staff_only: [
      "/_calls/people/*", "/_calls/club/*", "/_calls/family/unlink", "/_calls/children/admit",
      "/_calls/children/mark_as_left", "/_calls/planning/*", "/_calls/reminders/*",
    ],
    refused: [(signed_out, "/_calls/account/me"), (clerk, only_for_admins)],
    leavers: [(leaver, admin.new_call(Server.people.set_disabled(leaver_id, true)))],
  }
}

fn set_up_people(admin: TestClient, name: Str) {
  for number in 1..=3 {
    admin.send(Server.people.invite("slow-{name}", "slow-{number}-{name}@example.com", :member))
  }

  admin.send(Server.people.set_role(id_of(admin, "slow-1-{name}"), :leader))
}

// Returns a parent, their child, and someone who has been invited to their family. Along the way it
// sends each call that the test can't make up by itself.
fn set_up_family(parent: TestClient, name: Str) -> List<TestClient> {
  (leader, id) =
    (signed_in("admin"), enrolled(parent, Details { ..maya(), name: "child of {name}" }))
  (teen, aunt) = (linked(parent, id, :young_person, "teen-{name}"), joined("aunt-{name}"))

  // The two families answer differently, so that each has counts of its own.
  seen = Seen.of(parent.send(Server.answers.mine())[0].question else never)
  parent.send(Server.answers.give(seen, if name == access_test.names[0] { :yes } else { :no }))
  form = copy parent.send(Server.answers.mine())[0]
  parent.send(Server.skips.make(form.activity.id, id, Seen.of(form.plans[1])))
  parent.send(inviting(id, :parent, "aunt-{name}"))
  aunt.send(Server.family.decline(id))
  parent.send(inviting(id, :parent, "aunt-{name}"))
  aunt.send(accepting(aunt))
  leader.send(unlinking(id, "aunt-{name}"))
  parent.send(inviting(id, :parent, "aunt-{name}"))
  parent.send(Server.family.cancel_invitation(id, "aunt-{name}@example.com"))
  parent.send(inviting(id, :parent, "aunt-{name}"))

  _ = registered(aunt, Details { ..maya(), name: "cousin of {name}" })
  mistake = registered(parent, Details { ..maya(), name: "mistake of {name}" })
  parent.send(Server.children.remove(Seen.of(mistake)))
  renaming = Edit.of(maya(), Details { ..maya(), name: "youngest of {name}" })
  _ = parent.send(Server.children.correct(registered(parent, maya()).id, renaming))
  eldest = enrolled(parent, Details { ..maya(), name: "eldest of {name}" })
  leader.send(Server.children.mark_as_left(Seen.of(own_child(parent, eldest))))
  [copy parent, teen, aunt]
}

fn set_up_planning(leader: TestClient) {
  id = listed(climbing())
  _ = leader.send(Server.reminders.send(id))
  leader.send(Server.planning.set_canceled(id, [day("2027-03-03")], true))
  camp = terms_of("Camp", "2027-03-03", :daily, "2027-03-05")
  _ = leader.send(Server.planning.update(id, Edit.of(climbing(), camp)))

  // An activity that stayed would look like a leak from one family to the other.
  for done in [id, listed(camp)] {
    leader.send(Server.planning.remove(Seen.of(leader.send(Server.activities.one(done)))))
  }
}
