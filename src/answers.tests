import calls { Edit }
import tasks
import server/scenarios { TestClient, anonymous }
import ../share/consent { Status }
import ./account { joined, signed_in }
import ./activities
import ./children
import ./helpers/actions { answering, enrolled, listed, say, set_ages, unlinking }
import ./helpers/clubs { household }
import ./helpers/readings { own_child }
import ./helpers/samples { climbing, maya, terms_of, theo }
import ./main { play, skip_days }
import ./people { id_of }
import ./planning

fn statuses(person: TestClient) -> List<Status> {
  person.send(Server.answers.mine())[0].sessions.map(session => session.status)
}

test "a parent's yes covers the sessions before a birthday, and the rest need the child's"
    with scenarios {
  play(() => {
    (home, _) = (household(maya()), listed(climbing()))
    say(home.ann, :yes)
    expect statuses(home.bo) == [:allowed, :allowed, :waiting, :waiting, :waiting]
    say(home.own, :no)
    expect statuses(home.bo) == [:allowed, :allowed, :blocked, :blocked, :blocked]
    say(home.own, :yes)
    expect statuses(home.bo) == List.filled(5, Status.allowed)
    say(home.bo, :no)
    expect statuses(home.ann) == List.filled(5, Status.blocked)
    signed_in("admin").send(unlinking(home.child_id, "bo"))
    expect statuses(home.ann) == List.filled(5, Status.allowed)
  })
}

test "a parent's answer stops counting on the birthday when the child decides alone"
    with scenarios {
  play(() => {
    (home, _) = (household(theo()), listed(climbing()))
    say(home.ann, :yes)
    expect statuses(home.ann) == List.filled(5, Status.waiting)
    say(home.ann, :no)
    expect statuses(home.ann) == [:blocked, :blocked, :blocked, :waiting, :waiting]
    say(home.own, :yes)
    expect statuses(home.ann) == [:blocked, :blocked, :blocked, :allowed, :allowed]

    late = answering(home.bo, :no)
    skip_days(17)
    expect signed_in("bo").send(late) fails e
      and e.message.contains("a parent's answer doesn't count")
  })
}

test "a child who is too young for every session isn't asked" with scenarios {
  play(() => {
    (home, _) = (household(maya()), listed(climbing()))
    call = answering(home.own, :yes)
    set_ages(signed_in("admin"), 13, 16)
    expect home.own.send(Server.answers.mine())[0].question is none
    expect home.own.send(call) fails e and e.message.contains("a parent decides")
  })
}

test "a call that's copied from someone else never answers for them" with scenarios {
  play(() => {
    (home, _, neighbor) = (household(maya()), listed(climbing()), joined("cy"))
    _ = enrolled(neighbor, theo())
    childs_yes = answering(home.own, :yes)
    expect anonymous().send(childs_yes) fails e and e.kind is :signed_out
    expect neighbor.send(childs_yes) fails e and e.kind is :not_found
    expect signed_in("admin").send(childs_yes) fails e and e.kind is :forbidden

    // From Ann's account, it's Ann's answer.
    home.ann.send(childs_yes)
    expect home.ann.send(Server.answers.mine())[0].sessions[2].reason == "Waiting for Maya"
  })
}

test "a parent who is a leader can't keep out a no by taking the child out of the club"
    with scenarios {
  play(() => {
    (home, _, admin) = (household(maya()), listed(climbing()), signed_in("admin"))
    admin.send(Server.people.set_role(id_of(admin, "ann"), :leader))
    say(home.ann, :yes)
    no = answering(home.bo, :no)
    _ = home.ann.post_call(
      Server.children.mark_as_left(Seen.of(own_child(home.ann, home.child_id)))
    )
    _ = home.bo.post_call(no)
    _ = home.ann.post_call(Server.children.admit(Seen.of(own_child(home.ann, home.child_id))))
    expect statuses(home.ann) == List.filled(5, Status.blocked)
  })
}

test "an activity can be answered on its day, but not after" with scenarios {
  play(() => {
    (home, _) = (household(maya()), listed(terms_of("Quiz", "2027-03-01")))
    say(home.ann, :yes)
    late = answering(home.bo, :no)
    skip_days(1)
    expect home.bo.send(late) fails e and e.message == "That activity is over."
  })
}

test "if a leader edits while a parent answers, the yes is never for unread terms" with scenarios {
  play(() => {
    (home, id, leader) = (household(maya()), listed(climbing()), signed_in("admin"))
    yes = answering(home.ann, :yes)
    moving =
      Server.planning.update(id, Edit.of(climbing(), Terms { ..climbing(), place: "A cliff" }))
    simulate(only: [], () => {
      replies = tasks.map_index(2, i => if i == 0 {
        home.ann.post_call(yes)
      } else {
        leader.post_call(moving)
      })

      expect replies.count(reply => reply.status() == 200) == 1
      form = copy home.ann.send(Server.answers.mine())[0]
      expect (form.sessions[0].status is :allowed) == (form.activity.terms == climbing())
    })
  })
}

test "an activity that has an answer can't be edited or deleted" with scenarios {
  play(() => {
    (home, id, leader) = (household(maya()), listed(climbing()), signed_in("admin"))
    say(home.ann, :no)
    moving =
      Server.planning.update(id, Edit.of(climbing(), Terms { ..climbing(), place: "A cliff" }))
    expect leader.send(moving) fails e and e.message.contains("already answered")
    removing = Server.planning.remove(Seen.of(leader.send(Server.activities.one(id))))
    expect leader.send(removing) fails e and e.message.contains("already answered")
  })
}

test "when a whole family answers at once, no answer is lost" with scenarios {
  play(() => {
    (home, _) = (household(theo()), listed(climbing()))
    everyone = [copy home.ann, copy home.bo, copy home.own]
    sent = [answering(home.ann, :yes), answering(home.bo, :no), answering(home.own, :yes)]
    simulate(only: [], () => {
      _ = tasks.map_index(3, i => everyone[i].post_call(sent[i]))
      saved = everyone.map(person => person.send(Server.answers.mine())[0].question?.my_choice)
      expect saved == [some(:yes), some(:no), some(:yes)]
      expect statuses(home.ann) == [:blocked, :blocked, :blocked, :allowed, :allowed]
    })
  })
}

test "a yes that arrives late doesn't undo a no" with scenarios {
  play(() => {
    (home, _) = (household(maya()), listed(climbing()))
    late_yes = answering(home.ann, :yes)
    say(home.ann, :no)
    expect home.ann.send(late_yes) fails e and e.code == "changed_elsewhere"
  })
}

test "a yes that arrives late doesn't undo a no that was given again" with scenarios {
  play(() => {
    (home, _) = (household(maya()), listed(climbing()))
    say(home.ann, :no)
    late_yes = answering(home.ann, :yes)
    if each(true, false) { say(home.ann, :yes) }
    say(home.ann, :no)
    expect home.ann.send(late_yes) fails e and e.code == "changed_elsewhere"
    expect statuses(home.ann) == List.filled(5, Status.blocked)
  })
}

test "a press that arrives late is taken exactly if its sender has made no other since"
    with scenarios {
  play(() => {
    (home, _) = (household(maya()), listed(climbing()))
    if each(true, false) { say(home.ann, each(Choice.all)) }
    late_choice = each(Choice.all)
    late = answering(home.ann, late_choice)

    var newer: Choice? = none
    for _ in 0..each(0..=2) {
      choice = each(Choice.all)
      say(home.ann, choice)
      newer = choice
    }

    say(home.bo, :yes)
    expect (home.ann.post_call(late).status() == 200) == (newer is none)
    expect home.ann.send(Server.answers.mine())[0].question?.my_choice == (newer else late_choice)
  })
}
