import calls { Edit, Seen }
import server/access_test { Customer }
import server/request_search
import server/scenarios { TestClient, anonymous }
import server/two_worlds
import ../share/child { Details }
import ./account { joined, signed_in }
import ./answers { answering, say }
import ./children { enrolled, own_child, registered }
import ./family { accepting, inviting, linked, unlinking }
import ./main { play }
import ./people { invited }
import ./planning { listed }
import ./samples { climbing, day, maya, terms_of, theo }
import ./reminders
import ./activities

// This fails if a user can see or change what's another's, or use what's only for leaders. It finds
// each export by itself. Whatever the app is meant to share is listed here.
test "each route keeps users apart" with scenarios {
  set_time_limit(5m)
  access_test.run(play_with_activity, set_up_users, [
    :shared("/_calls/account/join"),
    :shared("/_calls/reset/*"),
  ])
}

// Each seed takes about 20 seconds.
type FewSeeds = request_search.Seed where it < 8

test "no sequence of requests breaks a rule or panics" (seed: FewSeeds) with scenarios {
  set_time_limit(10m)
  request_search.run(play_with_activity, seed, set_up_users)
}

// The test above lets a `:shared` route send anything. This one plays a scene twice, changing only
// a secret, and fails if any route then sends an outsider something different.
test "only staff can tell what a member's email address is" with scenarios {
  set_time_limit(5m)
  two_worlds.run(play, worlds => {
    (admin, (bo, _)) = (signed_in("admin"), invited("bo"))
    _ = worlds.secretly_either(
      owner: admin,
      outsiders: [bo, anonymous()],
      () => admin.post_call(Server.people.invite("Ann", "ann@example.com", :member)),
      () => admin.post_call(Server.people.invite("Ann", "amy@example.com", :member)),
    )
  })
}

test "another family can't tell who is in the club, or what they've answered" with scenarios {
  set_time_limit(5m)
  two_worlds.run(play_with_activity, worlds => {
    (ann, neighbor, stranger) = (joined("ann"), joined("cy"), joined("mal"))
    _ = enrolled(neighbor, theo())
    _ = worlds.secretly(owner: ann, outsiders: [neighbor, stranger, anonymous()], () => {
      _ = enrolled(ann, maya())
      ann.post_call(answering(ann, :no))
    })

    say(neighbor, :yes)
  })
}

// Every family is asked about the same activities.
fn play_with_activity(scene: fn()) {
  play(() => {
    _ = listed(terms_of("Drop-in", "2027-03-01", :daily, "2027-03-20"))
    scene()
  })
}

// List what a lower role may use after `except`, so that a route that's added later is refused too.
const only_for_admins = """
  /_calls/people/* except /_calls/people/list /_calls/people/invite /_calls/people/withdraw
  /_calls/people/set_disabled
  """

// This is called for each of two users, on one server. If the test can't make an export work, it
// prints a line to add here, and a release waits for that.
fn set_up_users(name: Str) -> Customer {
  (user, signed_out, admin) = (joined(name), joined("old-{name}"), signed_in("admin"))
  expect signed_out.post("/_calls/sign_out", "").status() == 204
  ((clerk, _), (leaver, leaver_id)) =
    (invited("clerk-{name}", :leader), invited("left-{name}", :leader))
  Customer {
    people: set_up_family(user, name),
    staff: [copy admin, copy clerk],  // They may see every user's data.
    staff_only: [
      "/_calls/people/*", "/_calls/club/*", "/_calls/family/unlink", "/_calls/children/admit",
      "/_calls/children/mark_as_left", "/_calls/planning/*", "/_calls/reminders/*",
    ],
    refused: [(signed_out, "/_calls/account/me"), (clerk, only_for_admins)],
    leavers: [(leaver, admin.new_call(Server.people.set_disabled(leaver_id, true)))],
  }
}

// Returns a parent, their child, and someone who has been invited to their family. Along the way it
// sends each call that the test can't make up by itself.
fn set_up_family(parent: TestClient, name: Str) -> List<TestClient> {
  (leader, id) =
    (signed_in("admin"), enrolled(parent, Details { ..maya(), name: "child of {name}" }))
  (teen, aunt) = (linked(parent, id, :young_person, "teen-{name}"), joined("aunt-{name}"))
  say(parent, :yes)
  parent.send(inviting(id, :parent, "aunt-{name}"))
  aunt.send(Server.family.decline(id))
  parent.send(inviting(id, :parent, "aunt-{name}"))
  aunt.send(accepting(aunt))
  leader.send(unlinking(id, "aunt-{name}"))
  parent.send(inviting(id, :parent, "aunt-{name}"))
  parent.send(Server.family.cancel_invitation(id, "aunt-{name}@example.com"))
  parent.send(inviting(id, :parent, "aunt-{name}"))

  mistake = registered(parent, Details { ..maya(), name: "mistake of {name}" })
  parent.send(Server.children.remove(Seen.of(mistake)))
  renaming = Edit.of(maya(), Details { ..maya(), name: "youngest of {name}" })
  _ = parent.send(Server.children.correct(registered(parent, maya()).id, renaming))
  eldest = enrolled(parent, Details { ..maya(), name: "eldest of {name}" })
  leader.send(Server.children.mark_as_left(Seen.of(own_child(parent, eldest))))
  set_up_planning(leader)
  [copy parent, teen, aunt]
}

fn set_up_planning(leader: TestClient) {
  id = listed(climbing())
  _ = leader.send(Server.reminders.send(id))
  leader.send(Server.planning.set_canceled(id, [day("2027-03-03")], true))
  camp = terms_of("Camp", "2027-03-03", :daily, "2027-03-05")
  _ = leader.send(Server.planning.update(id, Edit.of(climbing(), camp)))
  leader.send(Server.planning.remove(Seen.of(leader.send(Server.activities.one(id)))))
}
