import server/scenarios { TestClient, kill, start }
import ./account { joined, signed_in }
import ./main { play }
import ./samples { day, maya }

// Returns the parent's new child, who is still pending.
pub fn registered(parent: TestClient, details: Details) -> Child {
  own_child(parent, parent.send(Server.children.register(details)))
}

// Returns the id of a child whom a leader has confirmed.
pub fn enrolled(parent: TestClient, details: Details) -> Text {
  child = registered(parent, details)
  signed_in("admin").send(Server.children.admit(Seen.of(child)))
  child.id
}

pub fn own_child(parent: TestClient, id: Str) -> Child {
  copy (parent.send(Server.children.mine()).first_where(it => it.id == id) else never)
}

fn made_younger() -> Edit<Details> {
  Edit.of(maya(), Details { ..maya(), born: day("2019-03-17") })
}

test "a mistaken registration is refused, with the reason" with scenarios {
  play(() => {
    ann = joined("ann")
    expect registered(ann, Details { name: "Maya", born: day("2027-03-02") }) fails e
      and e.message == "A birth date can't be in the future."
    expect registered(ann, Details { name: "Maya", born: day("1985-03-02") }) fails e
      and e.message.contains("Check the year")
    _ = registered(ann, maya())
    expect registered(ann, Details { ..maya(), name: "MAYA " }) fails e
      and e.message.contains("already registered")

    for number in 2..=10 {
      _ = registered(ann, Details { ..maya(), name: "Child {number}" })
    }

    expect registered(ann, Details { ..maya(), name: "One more" }) fails e
      and e.message.contains("Wait for a leader")
  })
}

test "a child is registered once, even if that's sent again after a restart" with scenarios {
  play(() => {
    ann = joined("ann")
    same_call = ann.with_header("idempotency-key", "k1")
    id = same_call.send(Server.children.register(maya()))
    kill()
    start([])
    expect same_call.send(Server.children.register(maya())) == id
    expect ann.send(Server.children.mine()).size == 1
  })
}

test "only a leader confirms a child, and only with the birth date that they saw" with scenarios {
  play(() => {
    ann = joined("ann")
    seen = registered(ann, maya())
    expect ann.send(Server.children.admit(Seen.of(seen))) fails e and e.kind is :forbidden
    _ = ann.send(Server.children.correct(seen.id, made_younger()))
    expect signed_in("admin").send(Server.children.admit(Seen.of(seen))) fails e
      and e.code == "changed_elsewhere"
  })
}

test "no parent can make a confirmed child younger or remove them, even a leader" with scenarios {
  play(() => {
    parent = if each(true, false) { signed_in("admin") } else { joined("ann") }
    id = enrolled(parent, maya())
    expect parent.send(Server.children.correct(id, made_younger())) fails e
      and e.message.contains("only a leader from outside the family")
    expect parent.send(Server.children.remove(Seen.of(own_child(parent, id)))) fails e
      and e.kind is :forbidden
  })
}

test "a leader corrects a confirmed child, but can't erase them" with scenarios {
  play(() => {
    (ann, leader) = (joined("ann"), signed_in("admin"))
    id = enrolled(ann, maya())
    expect joined("mal").send(Server.children.correct(id, made_younger())) fails e
      and e.kind is :not_found
    _ = leader.send(Server.children.correct(id, made_younger()))
    expect own_child(ann, id).details.born == day("2019-03-17")
    expect leader.send(Server.children.remove(Seen.of(own_child(ann, id)))) fails e
      and e.message.contains("record is kept")
  })
}
