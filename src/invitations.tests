import test_tabs { css }
import server/scenarios { checkpoint, last_as_reply, wait }
import ../share/child { Details }
import ../share/consent { Seat }
import ./account { joined, signed_in }
import ./children
import ./family
import ./helpers/actions {
  accepting, enrolled, inviting, linked, made_leader, registered, set_disabled, unlinking,
}
import ./helpers/clubs { set_up }
import ./helpers/readings { invitees_of, own_child }
import ./helpers/samples { ivy, maya }
import ./main { play, skip_days }
import ./people { id_of, invited }
import ./roles { Role }

// ## Sending and accepting

test "an invitation is mailed, and only its address can accept it, in any case" with scenarios {
  play(() => {
    (ann, own, mal) = (joined("ann"), joined("maya"), joined("mal"))
    (id, since) = (enrolled(ann, maya()), checkpoint())
    ann.send(inviting(id, :young_person, "MAYA"))
    wait(20s)
    expect last_as_reply(since.outgoing_calls("MAIL maya@example.com"))
      .contains("ann has invited you")
    expect mal.send(accepting(own)) fails e and e.kind is :not_found
    expect own.send(Server.children.profile(id)) fails e and e.kind is :not_found
    own.send(accepting(own))
    expect own.send(Server.children.profile(id)).child.details == maya()
  })
}

test "nobody is invited to a pending child, or by a stranger" with scenarios {
  play(() => {
    ann = joined("ann")
    call = inviting(registered(ann, maya()).id, :parent, "bo")
    expect ann.send(call) fails e and e.kind is :forbidden
    expect joined("mal").send(call) fails e and e.kind is :not_found
  })
}

test "a parent can't flood an address by inviting it over and over" with scenarios {
  play(() => {
    ann = joined("ann")
    (id, since) = (enrolled(ann, maya()), checkpoint())
    for _ in 0..60 {
      _ = ann.post_call(inviting(id, :parent, "bo"))
      _ = ann.post_call(Server.family.cancel_invitation(id, "bo@example.com"))
    }

    wait(5m)
    expect since.outgoing_calls("MAIL bo@example.com").size == 50
  })
}

test "a parent can send all of ten children's invitations in a day, and a leader more"
    with scenarios {
  play(() => {
    (ann, leader) = (joined("ann"), signed_in("admin"))
    is_leader = each(false, true)
    sender = if is_leader { copy leader } else { copy ann }
    for number in 1..=10 {
      id = enrolled(ann, Details { ..maya(), name: "Child {number}" })
      for relative in 1..=5 { sender.send(inviting(id, :parent, "relative-{relative}")) }
    }

    one_more = inviting(enrolled(ann, maya()), :young_person, "maya")
    if not is_leader {
      expect ann.send(one_more) fails e and e.message.contains("too many invitations")
      bo = joined("bo")
      expect bo.send(inviting(enrolled(bo, maya()), :parent, "cy")) succeeds
      wait(24h)
    }

    expect sender.send(one_more) succeeds
  })
}

// ## Ending

test "a leader's invitation ends if they join that family as its young person" with scenarios {
  play(() => {
    (ann, (own, _), friend) = (joined("ann"), invited("own", :leader), joined("friend"))
    id = enrolled(ann, maya())
    own.send(inviting(id, :parent, "friend"))
    call = accepting(friend)
    ann.send(inviting(id, :young_person, "own"))
    own.send(accepting(own))
    expect friend.send(call) fails e and e.message.contains("no longer open")
  })
}

test "however an invitation ends, it isn't offered or taken, and doesn't hold up another"
    with scenarios {
  play(() => {
    ((ann, ann_id), (lee, lee_id)) = (invited("ann"), invited("lee", :leader))
    (id, bo, admin) = (enrolled(ann, maya()), joined("bo"), signed_in("admin"))
    _ = linked(ann, id, :parent, "cy")
    ending = each("canceled", "declined", "old", "unlinked", "disabled", "demoted", "left")
    (sender, seat) = (if ending == "demoted" { copy lee } else { copy ann }, each(Seat.all))
    sender.send(inviting(id, seat, "bo"))
    call = accepting(bo)
    match ending {
      "canceled" => ann.send(Server.family.cancel_invitation(id, "bo@example.com"))
      "declined" => bo.send(Server.family.decline(id))
      "old" => skip_days(15)
      "unlinked" => admin.send(unlinking(id, "ann"))
      "disabled" => admin.send(Server.people.set_disabled(ann_id, true))
      "demoted" => admin.send(Server.people.set_role(lee_id, :member))
      else => admin.send(Server.children.mark_as_left(Seen.of(own_child(ann, id))))
    }

    expect signed_in("bo").send(call) fails e and e.message.contains("no longer open")
    expect bo.send(Server.family.offers()).is_empty()

    if ending == "left" {
      admin.send(Server.children.admit(Seen.of(own_child(ann, id))))
    }

    expect signed_in("cy").send(inviting(id, seat, each("bo", "di"))) succeeds
  })
}

test "a child whose invitation has stopped working can be invited again" with scenarios {
  play(() => {
    (ann, own, (lee, lee_id)) = (joined("ann"), joined("own"), invited("lee", :leader))
    id = enrolled(ann, maya())
    lee.send(inviting(id, :young_person, "own"))
    signed_in("admin").send(Server.people.set_role(lee_id, :member))
    expect ann.send(inviting(id, :young_person, "own")) succeeds
    expect own.send(accepting(own)) succeeds
  })
}

test "enabling an account doesn't revive the invitations that were replaced" with scenarios {
  play(() => {
    (cy, wrong, own, leader) = (joined("cy"), joined("wrong"), joined("ivy"), signed_in("admin"))
    id = enrolled(cy, ivy())
    cy.send(inviting(id, :young_person, "wrong"))
    for name in ["a", "b", "c", "d"] { cy.send(inviting(id, :parent, name)) }
    call = accepting(wrong)
    set_disabled("cy", true)
    leader.send(inviting(id, :young_person, "ivy"))
    for name in ["e", "f", "g", "h"] { leader.send(inviting(id, :parent, name)) }
    set_disabled("cy", false)

    expect invitees_of(id, true) == "e f g h ivy" and invitees_of(id, false) == "a b c d wrong"
    expect wrong.send(Server.family.offers()).is_empty()
    expect wrong.send(call) fails e and e.message.contains("no longer open")
    own.send(accepting(own))
    expect own.send(Server.children.mine()).map(it => it.details) == [ivy()]
  })
}

test "an invitation stays ended though its sender is restored at once, and can be sent again"
    with scenarios {
  play(() => {
    (cy, bo, (_, lee_id), admin) =
      (joined("cy"), joined("bo"), invited("lee", :leader), signed_in("admin"))
    (id, sender) = (enrolled(cy, ivy()), each("cy", "lee"))
    signed_in(sender).send(inviting(id, :parent, "bo"))
    if sender == "cy" {
      for is_disabled in [true, false] { set_disabled("cy", is_disabled) }
    } else {
      for role in [Role.member, Role.leader] { admin.send(Server.people.set_role(lee_id, role)) }
    }

    expect invitees_of(id, true) == "" and invitees_of(id, false) == "bo"
    signed_in(sender).send(inviting(id, :parent, "bo"))
    expect bo.send(accepting(bo)) succeeds
  })
}

test "an ended invitation keeps a leader in the family from disabling its invitee, until it expires"
    with scenarios {
  play(() => {
    (id, _) = (set_up([:maya, :theo]).maya, joined("gran"))
    disabling = Server.people.set_disabled(id_of(made_leader("ann"), "gran"), true)
    signed_in("bo").send(inviting(id, :parent, "gran"))
    set_disabled("bo", true)
    skip_days(13)
    expect invitees_of(id, true) == "" and invitees_of(id, false) == "gran"
    expect signed_in("ann").send(disabling) fails e and e.message.contains("outside the family")
    skip_days(1)
    expect invitees_of(id, true) == "" and invitees_of(id, false) == ""
    expect signed_in("ann").send(disabling) succeeds
  })
}

test "a family sees that an invitation has stopped working, and sends another"
    with scenarios, test_tabs {
  play(() => {
    (ann, (lee, lee_id)) = (joined("ann"), invited("lee", :leader))
    id = enrolled(ann, maya())
    lee.send(inviting(id, :young_person, "maya"))
    tab = ann.open_tab("/children/{id}")
    signed_in("admin").send(Server.people.set_disabled(lee_id, true))
    wait(5s)
    expect tab.is_visible("Young person · needs a new invitation")
    tab.click("Invite Maya")
    tab.type("Their email", "maya@example.com")
    tab.click("Send invitation")
    expect tab.texts(css(".family small")) == ["Parent · ann@example.com", "Young person · invited"]
  })
}

// ## A plain model of one child's invitations

// Cy is Ivy's parent, and Lee begins as a leader from outside the family.
type Sender = cy | lee
type Address = a | b | c | d | e | f | g | lee

type Step =
  | send(Sender, Address, Seat)
  | disable_or_enable(Sender)
  | demote_or_promote(Sender)
  | lee_accepts
  | wait_eight_days

type Steps = List<Step> where it.size <= 14

data Sent { sender: Sender, seat: Seat, day: Int, is_open: Bool = true }

// The lists are in the order of Sender.
data Model {
  day: Int = 0,
  is_enabled: List<Bool> = [true, true],
  is_leader: List<Bool> = [false, true],
  seats: List<Seat?> = [:parent, none],
  sent: Map<Address, Sent> = Map(),
}

fn Model.may_send(self, sender: Sender) -> Bool {
  seat = @seats[Int(sender)]
  @is_enabled[Int(sender)] and (seat is some(:parent) or (seat is none and @is_leader[Int(sender)]))
}

fn Model.has_room_for(self, address: Address, seat: Seat) -> Bool {
  is_taken =
    @seats.has(:young_person) or @sent.any((_, it) => it.is_open and it.seat is :young_person)
  @sent.count((_, it) => it.is_open) < 5
    and @sent.get(address)?.is_open != true
    and not (seat is :young_person and is_taken)
}

fn Model.take_step(edit self, step: Step, child_id: Str) {
  admin = signed_in("admin")
  match step {
    :send(sender, address, seat) => {
      if not @is_enabled[Int(sender)] { return }
      is_new = address is not :lee or (sender is :cy and @seats[1] is none)
      status = signed_in(sender.name).post_call(inviting(child_id, seat, address.name)).status()
      if @may_send(sender) and is_new and @has_room_for(address, seat) {
        expect status == 200
        @sent[address] = Sent { sender, seat, day: @day }
      } else {
        expect 400 <= status < 500
      }
    }
    :disable_or_enable(sender) => {
      set_disabled(sender.name, @is_enabled[Int(sender)])
      @is_enabled[Int(sender)] = not @is_enabled[Int(sender)]
    }
    :demote_or_promote(sender) => {
      role = if @is_leader[Int(sender)] { Role.member } else { Role.leader }
      admin.send(Server.people.set_role(id_of(admin, sender.name), role))
      @is_leader[Int(sender)] = role is :leader
    }
    :lee_accepts => {
      if not @is_enabled[1] { return }
      (lee, is_offered) = (signed_in("lee"), @sent.get(:lee)?.is_open == true)
      expect lee.send(Server.family.offers()).is_empty() != is_offered
      if not is_offered { return }
      lee.send(accepting(lee))
      @seats[1] = @sent.swap_remove(:lee)?.seat
    }
    :wait_eight_days => {
      skip_days(8)
      @day += 8
    }
  }
}

fn play_out(steps: [Step]) {
  play(() => {
    (id, _) = (enrolled(joined("cy"), ivy()), invited("lee", :leader))
    var model = Model {}
    for step in steps {
      model.take_step(step, id)
      for address in Address.all {
        sent = copy (model.sent.get(address) else continue)
        if not model.may_send(sent.sender) { model.sent[address].is_open = false }
        if model.day >= sent.day + 14 { _ = model.sent.swap_remove(address) }
      }

      for is_open in [true, false] {
        expected = Address.all.filter(it => model.sent.get(it)?.is_open == is_open)
        expect invitees_of(id, is_open) == expected.map(it => Text(it.name)).join(" ")
      }
    }
  })
}

test "invitations agree with a plain model" (steps: Steps) with scenarios {
  set_time_limit(5m)
  play_out(
    [Step.send(:cy, :a, :young_person), :send(:lee, :b, :parent), :send(:cy, :lee, :parent)][..]
      + steps
  )
}

test "they agree however a sender loses the right to invite, and gets it back" with scenarios {
  set_time_limit(5m)
  changes: List<Step> = [
    :disable_or_enable(:lee), :disable_or_enable(:cy), :demote_or_promote(:lee), :lee_accepts,
  ]
  var steps: List<Step> = [
    :send(:cy, :lee, each(Seat.all)),
    :send(:lee, :a, :parent),
    each(changes),
  ]
  for address in Address.all { steps.push(:send(:cy, address, :parent)) }
  steps.extend([each(changes), :send(:lee, :a, :parent), :wait_eight_days, :wait_eight_days])
  play_out(steps)
}
