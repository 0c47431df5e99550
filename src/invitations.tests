// An invitation that has ended stays ended.
import server/scenarios
import ./account { joined, signed_in }
import ./children { enrolled }
import ./family { accepting, inviting }
import ./main { play }
import ./people { invited }
import ./roles { Role }
import ./samples { ivy }
import ./siblings { set_disabled }

// The names in the addresses of a child's open invitations, or of those that are shown as ended.
pub fn invitees_of(child_id: Str, is_open: Bool) -> Text {
  invitees = signed_in("admin").send(Server.family.of_child(child_id)).invitees
  invitees.filter(it => it.is_open == is_open).map(it => Text(it.email.cut('@').0)).join(" ")
}

test "enabling an account doesn't revive the invitations that were replaced" with scenarios {
  play(() => {
    (cy, wrong, own, leader) = (joined("cy"), joined("wrong"), joined("ivy"), signed_in("admin"))
    id = enrolled(cy, ivy())
    cy.send(inviting(id, :young_person, "wrong"))
    for name in ["a", "b", "c", "d"] { cy.send(inviting(id, :parent, name)) }
    call = accepting(wrong)
    set_disabled("cy", true)
    leader.send(inviting(id, :young_person, "ivy"))
    for name in ["e", "f", "g", "h"] { leader.send(inviting(id, :parent, name)) }
    set_disabled("cy", false)

    expect invitees_of(id, true) == "e f g h ivy" and invitees_of(id, false) == "a b c d wrong"
    expect wrong.send(Server.family.offers()).is_empty()
    expect wrong.send(call) fails e and e.message.contains("no longer open")
    own.send(accepting(own))
    expect own.send(Server.children.mine()).map(it => it.details) == [ivy()]
  })
}

test "an invitation stays ended though its sender is restored at once, and can be sent again"
    with scenarios {
  play(() => {
    (cy, bo, (_, lee_id), admin) =
      (joined("cy"), joined("bo"), invited("lee", :leader), signed_in("admin"))
    (id, sender) = (enrolled(cy, ivy()), each("cy", "lee"))
    signed_in(sender).send(inviting(id, :parent, "bo"))
    if sender == "cy" {
      for is_disabled in [true, false] { set_disabled("cy", is_disabled) }
    } else {
      for role in [Role.member, Role.leader] { admin.send(Server.people.set_role(lee_id, role)) }
    }

    expect invitees_of(id, true) == "" and invitees_of(id, false) == "bo"
    signed_in(sender).send(inviting(id, :parent, "bo"))
    expect bo.send(accepting(bo)) succeeds
  })
}
