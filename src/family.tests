import test_tabs { css, open_tab }
import server/scenarios { wait }
import ../share/child { Details }
import ./account { join_by_form, joined, signed_in }
import ./children
import ./helpers/actions { accepting, enrolled, inviting, linked, registered, unlinking }
import ./helpers/samples { maya }
import ./main { play }
import ./people { id_of, invited }

test "a parent can't take their child's seat, and a leader can't make themselves a parent"
    with scenarios {
  play(() => {
    (ann, leader) = (joined("ann"), signed_in("admin"))
    id = enrolled(ann, maya())
    expect ann.send(inviting(id, :young_person, "Ann")) fails e
      and e.message.contains("your own address")
    expect leader.send(inviting(id, :parent, "admin")) fails e
      and e.message.contains("your own address")
    expect leader.send(inviting(id, :young_person, "ann")) fails e
      and e.message.contains("already in this family")
  })
}

test "a young person's account is theirs alone, and has none of a parent's powers" with scenarios {
  play(() => {
    ann = joined("ann")
    (id, sibling) = (enrolled(ann, maya()), enrolled(ann, Details { ..maya(), name: "Twin" }))
    own = linked(ann, id, :young_person, "maya")
    expect ann.send(inviting(id, :young_person, "puppet")) fails e
      and e.message.contains("already has an account")
    expect own.send(inviting(id, :parent, "friend")) fails e and e.kind is :forbidden
    expect registered(own, maya()) fails e and e.kind is :forbidden
    ann.send(inviting(sibling, each(:parent, :young_person), "maya"))
    expect own.send(accepting(own)) fails e and e.message.contains("theirs alone")
  })
}

test "a young person who is a leader can't choose a parent for themselves" with scenarios {
  play(() => {
    (ann, admin) = (joined("ann"), signed_in("admin"))
    id = enrolled(ann, maya())
    own = linked(ann, id, :young_person, "own")
    admin.send(Server.people.set_role(id_of(admin, "own"), :leader))
    expect own.send(inviting(id, :parent, "friend")) fails e and e.kind is :forbidden
  })
}

test "one parent can't shut another out, even if they're a leader" with scenarios {
  play(() => {
    (ann, leader) = (joined("ann"), signed_in("admin"))
    id = enrolled(ann, maya())
    leader.send(inviting(id, :parent, "bo"))
    expect ann.send(Server.family.cancel_invitation(id, "bo@example.com")) fails e
      and e.kind is :forbidden

    ann.send(inviting(id, :parent, "admin"))
    leader.send(accepting(leader))
    expect ann.send(unlinking(id, "Admin")) fails e and e.kind is :forbidden
    expect leader.send(unlinking(id, "ann")) fails e and e.kind is :forbidden

    ann.send(inviting(id, each(:parent, :young_person), "cy"))
    expect leader.send(Server.family.cancel_invitation(id, "cy@example.com")) fails e
      and e.kind is :forbidden
    (outsider, _) = invited("lee", :leader)
    expect outsider.send(Server.family.cancel_invitation(id, "cy@example.com")) succeeds
  })
}

test "a leader can't disable anyone who is in their own family, or invited to it" with scenarios {
  play(() => {
    ((ann, _), outsider) = (invited("ann", each(:leader, :admin)), signed_in("admin"))
    id = enrolled(ann, maya())
    relatives = [
      linked(ann, id, :parent, "bo"),
      linked(ann, id, :young_person, "own"),
      joined("cy"),
    ]
    outsider.send(inviting(id, :parent, "cy"))
    for at, name in ["bo", "own", "cy"] {
      disabling = Server.people.set_disabled(id_of(ann, name), true)
      expect ann.send(disabling) fails e and e.message.contains("from outside the family")
      expect relatives[at].send(Server.account.me()).name == name
      outsider.send(disabling)
      expect relatives[at].send(Server.account.me()) fails e and e.kind is :signed_out
    }

    // To any other family, she's an outside leader.
    _ = enrolled(joined("di"), maya())
    expect ann.send(Server.people.set_disabled(id_of(ann, "di"), true)) succeeds
  })
}

// ## Through the page

test "a leader has no button to disable a relative, but can let one back in"
    with scenarios, test_tabs {
  play(() => {
    ((ann, _), _) = (invited("ann", :leader), joined("di"))
    _ = linked(ann, enrolled(ann, maya()), :parent, "bo")
    signed_in("admin").send(Server.people.set_disabled(id_of(ann, "bo"), true))
    tab = ann.open_tab("/club/people")
    tab.click("Enable bo@example.com")
    expect tab.is_visible("Disable di@example.com") and not tab.is_visible("Disable bo@example.com")
    expect signed_in("bo").send(Server.children.mine()).size == 1
  })
}

test "a parent invites their child, who joins and accepts, and a leader unlinks them"
    with scenarios, test_tabs {
  play(() => {
    ann = joined("ann")
    address = "/children/{enrolled(ann, maya())}"
    home = ann.open_tab(address)
    home.click("Invite Maya")
    home.type("Their email", "mya@example.com")
    home.click("Send invitation")
    home.click("Cancel the invitation to mya@example.com")
    home.click("Invite Maya")
    home.type("Their email", "maya@example.com")
    home.click("Send invitation")

    phone = open_tab("/", browser: "phone")
    join_by_form(phone, "maya")
    expect phone.is_visible("Are you Maya? ann has invited you to give your own answers.")
    phone.click("Accept")
    phone.visit(address)
    expect phone.texts(css(".family small"))
      == ["Parent · ann@example.com", "Young person · maya@example.com"]
    expect home.is_visible("Invite a parent") and not phone.is_visible("Invite a parent")

    office = signed_in("admin").open_tab(address)
    office.click("Unlink maya")
    office.click(css("dialog button", text: "Unlink"))
    wait(5s)
    expect phone.has_text(css("body"), "We can't find that child.")
  })
}
