import test_tabs { css }
import server/scenarios { kill, start, wait }
import ./account { joined, signed_in }
import ./helpers/actions { enrolled, registered }
import ./helpers/readings { own_child }
import ./helpers/samples { day, maya, theo }
import ./main { play, skip_days }
import ./people { invited }

fn made_younger() -> Edit<Details> {
  Edit.of(maya(), Details { ..maya(), born: day("2019-03-17") })
}

test "a mistaken registration is refused, with the reason" with scenarios {
  play(() => {
    ann = joined("ann")
    expect registered(ann, Details { name: "Maya", born: day("2027-03-02") }) fails e
      and e.message == "A birth date can't be in the future."
    expect registered(ann, Details { name: "Maya", born: day("1985-03-02") }) fails e
      and e.message.contains("Check the year")
    _ = registered(ann, maya())
    expect registered(ann, Details { ..maya(), name: "MAYA " }) fails e
      and e.message.contains("already registered")

    for number in 2..=10 {
      _ = registered(ann, Details { ..maya(), name: "Child {number}" })
    }

    expect registered(ann, Details { ..maya(), name: "One more" }) fails e
      and e.message.contains("Wait for a leader")
  })
}

test "a child is registered once, even if that's sent again after a restart" with scenarios {
  play(() => {
    ann = joined("ann")
    same_call = ann.with_header("idempotency-key", "k1")
    id = same_call.send(Server.children.register(maya()))
    kill()
    start([])
    expect same_call.send(Server.children.register(maya())) == id
    expect ann.send(Server.children.mine()).size == 1
  })
}

test "only a leader confirms a child, and only with the birth date that they saw" with scenarios {
  play(() => {
    ann = joined("ann")
    seen = registered(ann, maya())
    expect ann.send(Server.children.admit(Seen.of(seen))) fails e and e.kind is :forbidden
    _ = ann.send(Server.children.correct(seen.id, made_younger()))
    expect signed_in("admin").send(Server.children.admit(Seen.of(seen))) fails e
      and e.code == "changed_elsewhere"
  })
}

test "no parent can make a confirmed child younger or remove them, even a leader" with scenarios {
  play(() => {
    parent = if each(true, false) { signed_in("admin") } else { joined("ann") }
    id = enrolled(parent, maya())
    expect parent.send(Server.children.correct(id, made_younger())) fails e
      and e.message.contains("only a leader from outside the family")
    expect parent.send(Server.children.remove(Seen.of(own_child(parent, id)))) fails e
      and e.kind is :forbidden
  })
}

test "a leader corrects a confirmed child, but can't erase them" with scenarios {
  play(() => {
    (ann, leader) = (joined("ann"), signed_in("admin"))
    id = enrolled(ann, maya())
    expect joined("mal").send(Server.children.correct(id, made_younger())) fails e
      and e.kind is :not_found
    _ = leader.send(Server.children.correct(id, made_younger()))
    expect own_child(ann, id).details.born == day("2019-03-17")
    expect leader.send(Server.children.remove(Seen.of(own_child(ann, id)))) fails e
      and e.message.contains("record is kept")
  })
}

test "a parent can't register a name twice by correcting another" with scenarios {
  play(() => {
    ann = joined("ann")
    (_, second) = (enrolled(ann, maya()), registered(ann, theo()))
    expect ann.send(Server.children.correct(second.id, Edit.of(theo(), maya()))) fails e
      and e.message.contains("already registered")
  })
}

test "a leader can give another family's child the name of their own" with scenarios {
  play(() => {
    leader = signed_in("admin")
    (_, id) = (enrolled(leader, maya()), enrolled(joined("ann"), theo()))
    expect leader.send(Server.children.correct(id, Edit.of(theo(), maya()))) == maya()
  })
}

test "the name of a member who has turned 26 can still be corrected" with scenarios {
  play(() => {
    eldest = Details { name: "Jon", born: day("2001-03-02") }
    id = enrolled(joined("ann"), eldest)
    skip_days(1)
    renaming = Edit.of(eldest, Details { ..eldest, name: "John" })
    expect signed_in("admin").send(Server.children.correct(id, renaming)).name == "John"
  })
}

test "new details get the same reply in a correction as in a registration" with scenarios {
  play(() => {
    (ann, bo) = (joined("ann"), joined("bo"))
    (_, _, second) = (registered(ann, maya()), registered(bo, maya()), registered(bo, theo()))
    details = Details {
      name: each("Theo", "THEO", "Zoe", "maya "),
      born: day(each("2001-03-01", "2001-03-02", "2011-03-24", "2027-03-01", "2027-03-02")),
    }

    registering = ann.post_call(Server.children.register(details))
    correcting = bo.post_call(Server.children.correct(second.id, Edit.of(theo(), details)))
    expect correcting.status() == registering.status()
    expect correcting.status() == 200 or correcting.body == registering.body
  })
}

// ## Through the page

test "a parent registers a child, and a leader confirms them" with scenarios, test_tabs {
  play(() => {
    home = joined("ann").open_tab("/children")
    home.click("Register a child")
    home.type("Child's name", "Maya")
    home.type("Birth date", "2015-03-17")
    home.click("Register")
    expect home.is_visible("Age 11, born March 17, 2015")
    expect home.texts(css(".stage-date")) == ["Now", "From Mar 17, 2027", "From Mar 17, 2031"]
    expect home.is_visible("Manage") and not home.is_visible("Confirm registration")

    office = signed_in("admin").open_tab("/children")
    expect office.texts(css("tbody tr > *"))
      == ["Maya", "11", "Mar 17, 2015", "Parent decides", "Not yet confirmed"]
    office.click("Maya")
    office.click("Confirm registration")
    wait(5s)
    expect not home.is_visible("Manage") and home.count(css(".alert")) == 0
  })
}

test "a parent corrects a pending registration, and then removes it" with scenarios, test_tabs {
  play(() => {
    ann = joined("ann")
    tab = ann.open_tab("/children/{registered(ann, maya()).id}")
    tab.click("Manage")
    tab.click("Correct name or birth date")
    tab.type("Birth date", "2014-03-17")
    tab.click("Save")
    expect tab.texts(css("[aria-current=step] strong")) == ["Both agree"]
    tab.click("Manage")
    tab.click("Remove registration")
    tab.click("Remove")
    expect tab.is_visible("You haven't registered a child yet.")
  })
}

test "a leader marks a child as having left, and takes them back" with scenarios, test_tabs {
  play(() => {
    tab = signed_in("admin").open_tab("/children/{enrolled(joined("ann"), maya())}")
    tab.click("Manage")
    tab.click("Mark as having left")
    tab.click("They've left")
    expect tab.is_visible("Maya left the club on Mar 1, 2027.")
    tab.click("Take back into the club")
    expect tab.count(css(".alert")) == 0
  })
}

test "a leader can't take their own child out of the club, or back in" with scenarios, test_tabs {
  play(() => {
    ((ann, _), outsider) = (invited("ann", :leader), signed_in("admin"))
    id = registered(ann, maya()).id
    tab = ann.open_tab("/children/{id}")
    tab.click("Confirm registration")
    leaving = Server.children.mark_as_left(Seen.of(own_child(ann, id)))
    expect not tab.is_visible("Manage")
    expect ann.send(leaving) fails e and e.message.contains("from outside the family")

    outsider.send(leaving)
    wait(5s)
    expect tab.texts(css(".alert")) == ["Maya left the club on Mar 1, 2027."]
    expect ann.send(Server.children.admit(Seen.of(own_child(ann, id)))) fails e
      and e.message.contains("from outside the family")
  })
}

test "a leader is warned if a second parent registers the same child" with scenarios, test_tabs {
  play(() => {
    (ann, bo) = (joined("ann"), joined("bo"))
    _ = (enrolled(ann, maya()), enrolled(ann, theo()))
    again =
      each(Details { ..maya(), name: "Maya O." }, Details { name: "maya", born: day("2015-03-18") })
    id = registered(bo, again).id
    office = signed_in("admin").open_tab("/children/{id}")
    expect office.texts(css(".alert.danger a")) == ["Maya, born Mar 17, 2015"]
    expect bo.send(Server.children.profile(id)).lookalikes.is_empty()
  })
}
