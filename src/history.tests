import calls { Seen }
import test_tabs { css }
import server/scenarios { wait }
import ./account { joined, signed_in }
import ./activities
import ./answers
import ./helpers/actions {
  accepting, answering, enrolled, inviting, linked, listed, moving, say, skip, undo, unlinking,
}
import ./helpers/clubs { set_up }
import ./helpers/readings { form_of, month_of, on_march }
import ./helpers/samples { climbing, march, maya }
import ./main { play }
import ./planning

test "the record keeps every change of mind, even from an unlinked account"
    with scenarios, test_tabs {
  play(() => {
    (ids, leader) = (set_up([:maya]), signed_in("admin"))
    for _ in 0..4 {
      say("ann", ids.maya, :no)
      say("ann", ids.maya, :yes)
    }

    say("bo", ids.maya, :no)
    leader.send(unlinking(ids.maya, "bo"))
    tab = leader.open_tab("/children/{ids.maya}")
    tab.click("Show all 9")
    expect tab.count(css(".history li")) == 9
    expect tab.texts(css(".history .status, .history .badge"))[..4] == [
      "bo said no to Climbing",
      "Account unlinked",
      "ann said yes to Climbing",
      "ann said no to Climbing",
    ]
  })
}

test "what a child's account did as a parent by mistake is kept, but doesn't count as the child's"
    with scenarios, test_tabs {
  play(() => {
    (cy, _) = (joined("cy"), listed(climbing()))
    id = enrolled(cy, maya())
    own = linked(cy, id, :parent, "maya")
    say("maya", id, :no)
    skip("maya", id, 24)
    signed_in("admin").send(unlinking(id, "maya"))
    cy.send(inviting(id, :young_person, "maya"))
    own.send(accepting(own))
    say("cy", id, :yes)

    expect month_of(id) == "in, in, waiting, waiting, waiting"
    expect on_march(24, id).reason == "Waiting for Maya" and on_march(24, id).skipped_by is none
    expect form_of("maya", id).plans.map(it => it.next_move) == [:skip, :skip, :skip]
    expect own.open_tab("/children/{id}").texts(css(".history .status, .history .badge")) == [
      "cy said yes to Climbing",
      "maya skipped Climbing on Mar 24, 2027",
      "Account unlinked",
      "maya said no to Climbing",
      "Account unlinked",
    ]
  })
}

test "an answer is recorded once, whatever the network does" with scenarios, test_tabs {
  play(() => {
    (ids, ann) = (set_up([:maya]), signed_in("ann"))
    tab = ann.open_tab("/")
    tab.set_network(each(:lost_request(1), :lost_reply(1), :repeat(5s)))
    tab.click("Say no to Climbing for Maya")
    wait(45s)
    expect tab.is_visible("You said no.")
    expect ann.send(Server.history.of_child(ids.maya)).size == 1
  })
}

test "a no is kept, and only once, even if the server crashes or its disk fails" with scenarios {
  play(() => {
    ids = set_up([:maya])
    (same_call, no) =
      (signed_in("ann").with_header("idempotency-key", "k1"), answering("ann", ids.maya, :no))
    _ = simulate(() => same_call.post_call(no))
    same_call.send(no)
    expect signed_in("bo").send(Server.history.of_child(ids.maya)).map(it => it.act) == [:said(:no)]
  })
}

test "the record has each skip and undo among the answers, with who made it and when"
    with scenarios, test_tabs {
  play(() => {
    ivy = set_up().ivy
    say("cy", ivy, :yes)
    wait(1h)
    skip("cy", ivy, 10)
    wait(1h)
    say("cy", ivy, :yes)
    wait(1h)
    undo("cy", ivy, 10)
    tab = signed_in("cy").open_tab("/children/{ivy}")
    expect tab.texts(css(".history .status, .history small")) == [
      "cy undid the skip of Climbing on Mar 10, 2027",
      "Mar 1, 2027, 12:00 PM",
      "cy said yes to Climbing",
      "Mar 1, 2027, 11:00 AM",
      "cy skipped Climbing on Mar 10, 2027",
      "Mar 1, 2027, 10:00 AM",
      "cy said yes to Climbing",
      "Mar 1, 2027, 9:00 AM",
    ]
  })
}

test "an activity that has only been skipped can be deleted, and the record keeps the skip"
    with scenarios {
  play(() => {
    (ids, leader, ann) = (set_up(places: 1), signed_in("admin"), signed_in("ann"))
    skip("theo", ids.theo, 10)
    leader.send(Server.planning.remove(Seen.of(leader.send(Server.activities.one(ids.activity)))))
    events = ann.send(Server.history.of_child(ids.theo))
    expect events.map(it => (it.name, it.act, it.title))
      == [("Theo", :moved(:skip, march(10)), "Climbing")]
    expect ann.send(Server.history.of_child(ids.maya)).is_empty()
  })
}

test "a skip is kept, and only once, even if the server crashes or its disk fails" with scenarios {
  play(() => {
    (ids, bo) = (set_up([:maya], places: 1), signed_in("bo"))
    say("ann", ids.maya, :yes)
    same_call = signed_in("ann").with_header("idempotency-key", "k1")
    skipping = moving("ann", ids.maya, :skip, 10)
    _ = simulate(() => same_call.post_call(skipping))
    same_call.send(skipping)
    expect bo.send(Server.history.of_child(ids.maya)).map(it => it.act)
      == [:moved(:skip, march(10)), :said(:yes)]
    expect bo.send(Server.answers.mine())[0].sessions[1].spot == :outside(1)
  })
}
