import server/scenarios
import ./account { joined, signed_in }
import ./children { own_child, registered }
import ./main { play, skip_days }
import ./samples { climbing, day, maya, terms_of }
import ./activities

// Has a leader list an activity, and returns its id.
pub fn listed(terms: Terms) -> Text { signed_in("admin").send(Server.planning.add(terms)) }

test "only a family that has a child in the club learns where and when it meets" with scenarios {
  play(() => {
    (ann, leader, id) = (joined("ann"), signed_in("admin"), listed(climbing()))
    child = registered(ann, maya())
    expect ann.send(Server.activities.list()).is_empty()
    expect ann.send(Server.activities.one(id)) fails e and e.kind is :not_found
    leader.send(Server.children.admit(Seen.of(child)))
    expect ann.send(Server.activities.list()).map(it => it.terms) == [climbing()]
    leader.send(Server.children.mark_as_left(Seen.of(own_child(ann, child.id))))
    expect ann.send(Server.activities.list()).is_empty()
  })
}

test "an activity can begin today, but not before" with scenarios {
  play(() => {
    (today, yesterday) = (terms_of("Quiz", "2027-03-01"), terms_of("Quiz", "2027-02-28"))
    expect listed(yesterday) fails e and e.message == "That date has already passed."
    moving = Server.planning.update(listed(today), Edit.of(today, yesterday))
    expect signed_in("admin").send(moving) fails e and e.message == "That date has already passed."
  })
}

test "a session can be canceled until its day is over" with scenarios {
  play(() => {
    id = listed(climbing())
    skip_days(9)
    leader = signed_in("admin")
    expect leader.send(Server.planning.set_canceled(id, [day("2027-03-03")], true)) fails e
      and e.message.contains("already passed")
    expect leader.send(Server.planning.set_canceled(id, [day("2027-03-11")], true)) fails e
      and e.message.contains("no session")
    leader.send(Server.planning.set_canceled(id, [day("2027-03-10"), day("2027-03-24")], true))
    leader.send(Server.planning.set_canceled(id, [day("2027-03-24")], false))
    expect leader.send(Server.activities.one(id)).canceled == [day("2027-03-10")]
  })
}
