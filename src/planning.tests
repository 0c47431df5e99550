import test_tabs { css }
import server/scenarios
import ./account { joined, signed_in }
import ./activities
import ./children
import ./helpers/actions { listed, registered }
import ./helpers/readings { own_child }
import ./helpers/samples { climbing, day, maya, terms_of }
import ./main { play, skip_days }

test "only a family that has a child in the club learns where and when it meets" with scenarios {
  play(() => {
    (ann, leader, id) = (joined("ann"), signed_in("admin"), listed(climbing()))
    child = registered(ann, maya())
    expect ann.send(Server.activities.list()).is_empty()
    expect ann.send(Server.activities.one(id)) fails e and e.kind is :not_found
    leader.send(Server.children.admit(Seen.of(child)))
    expect ann.send(Server.activities.list()).map(it => it.terms) == [climbing()]
    leader.send(Server.children.mark_as_left(Seen.of(own_child(ann, child.id))))
    expect ann.send(Server.activities.list()).is_empty()
  })
}

test "an activity can begin today, but not before" with scenarios {
  play(() => {
    (today, yesterday) = (terms_of("Quiz", "2027-03-01"), terms_of("Quiz", "2027-02-28"))
    expect listed(yesterday) fails e and e.message == "That date has already passed."
    moving = Server.planning.update(listed(today), Edit.of(today, yesterday))
    expect signed_in("admin").send(moving) fails e and e.message == "That date has already passed."
  })
}

test "a session can be canceled until its day is over" with scenarios {
  play(() => {
    id = listed(climbing())
    skip_days(9)
    leader = signed_in("admin")
    expect leader.send(Server.planning.set_canceled(id, [day("2027-03-03")], true)) fails e
      and e.message.contains("already passed")
    expect leader.send(Server.planning.set_canceled(id, [day("2027-03-11")], true)) fails e
      and e.message.contains("no session")
    leader.send(Server.planning.set_canceled(id, [day("2027-03-10"), day("2027-03-24")], true))
    leader.send(Server.planning.set_canceled(id, [day("2027-03-24")], false))
    expect leader.send(Server.activities.one(id)).canceled == [day("2027-03-10")]
  })
}

// ## Through the page

test "a leader adds a weekly activity, edits it and deletes it" with scenarios, test_tabs {
  play(() => {
    tab = signed_in("admin").open_tab("/activities")
    tab.click("New activity")
    tab.type("Title", "Climbing")
    tab.type("Place", "The wall")
    tab.type("Starts at", "18:30")
    tab.type("Repeats", "Every week")
    tab.type("First day", "2027-03-03")
    tab.type("Last day", "2027-03-02")
    tab.click("Add activity")
    expect tab.is_visible("Choose a last day that's within a year after the first.")
    tab.type("Last day", "2027-03-20")
    tab.click("Add activity")
    expect tab.texts(css(".sessions .date-leaf b")) == ["3", "10", "17"]

    tab.click("Manage")
    tab.click("Edit details")
    tab.type("Place", "The quarry")
    tab.click("Save")
    expect tab.is_visible("Every Wednesday at 6:30 PM, Mar 3 to Mar 17, 2027 · The quarry")
    tab.click("Manage")
    tab.click("Delete activity")
    tab.click("Delete")
    expect tab.has_text(css(".empty"), "Nothing is coming up.")
  })
}

test "a leader posts a notice and cancels sessions, and the list follows"
    with scenarios, test_tabs {
  play(() => {
    (id, _) = (listed(climbing()), listed(terms_of("Quiz", "2027-03-05")))
    tab = signed_in("admin").open_tab("/activities/{id}")
    tab.click("Manage")
    tab.click("Post a notice")
    tab.type("Notice", "Bring socks.")
    tab.click("Save")
    expect tab.texts(css(".alert")) == ["Bring socks."]

    tab.click("Manage")
    tab.click("Cancel what's left")
    tab.click("Yes, cancel")
    tab.click("Restore Mar 10, 2027")
    tab.click("Restore Mar 31, 2027")
    tab.click("Activities")
    expect tab.texts(css("a.title")) == ["Quiz", "Climbing"]
    expect tab.texts(css(".date-leaf b")) == ["5", "10"]
    expect tab.texts(css("li .badge")) == ["2 sessions left"]
  })
}
