import calls { Edit }
import tasks
import server/scenarios { anonymous }
import ../share/consent { Status }
import ./account { joined, signed_in }
import ./activities
import ./children
import ./helpers/actions { answering, enrolled, made_leader, say, set_ages, unlinking }
import ./helpers/clubs { set_up }
import ./helpers/readings { own_child }
import ./helpers/samples { climbing, terms_of, theo }
import ./main { play, skip_days }
import ./planning

fn statuses(name: Str) -> List<Status> {
  signed_in(name).send(Server.answers.mine())[0].sessions.map(session => session.status)
}

test "a parent's yes covers the sessions before a birthday, and the rest need the child's"
    with scenarios {
  play(() => {
    ids = set_up([:maya])
    say("ann", ids.maya, :yes)
    expect statuses("bo") == [:allowed, :allowed, :waiting, :waiting, :waiting]
    say("maya", ids.maya, :no)
    expect statuses("bo") == [:allowed, :allowed, :blocked, :blocked, :blocked]
    say("maya", ids.maya, :yes)
    expect statuses("bo") == List.filled(5, Status.allowed)
    say("bo", ids.maya, :no)
    expect statuses("ann") == List.filled(5, Status.blocked)
    signed_in("admin").send(unlinking(ids.maya, "bo"))
    expect statuses("ann") == List.filled(5, Status.allowed)
  })
}

test "a parent's answer stops counting on the birthday when the child decides alone"
    with scenarios {
  play(() => {
    ids = set_up([:theo])
    say("ann", ids.theo, :yes)
    expect statuses("ann") == List.filled(5, Status.waiting)
    say("ann", ids.theo, :no)
    expect statuses("ann") == [:blocked, :blocked, :blocked, :waiting, :waiting]
    say("theo", ids.theo, :yes)
    expect statuses("ann") == [:blocked, :blocked, :blocked, :allowed, :allowed]

    late = answering("bo", ids.theo, :no)
    skip_days(17)
    expect signed_in("bo").send(late) fails e
      and e.message.contains("a parent's answer doesn't count")
  })
}

test "a child who is too young for every session isn't asked" with scenarios {
  play(() => {
    (ids, own) = (set_up([:maya]), signed_in("maya"))
    call = answering("maya", ids.maya, :yes)
    set_ages(signed_in("admin"), 13, 16)
    expect own.send(Server.answers.mine())[0].question is none
    expect own.send(call) fails e and e.message.contains("a parent decides")
  })
}

test "a call that's copied from someone else never answers for them" with scenarios {
  play(() => {
    (ids, neighbor, ann) = (set_up([:maya]), joined("cy"), signed_in("ann"))
    _ = enrolled(neighbor, theo())
    childs_yes = answering("maya", ids.maya, :yes)
    expect anonymous().send(childs_yes) fails e and e.kind is :signed_out
    expect neighbor.send(childs_yes) fails e and e.kind is :not_found
    expect signed_in("admin").send(childs_yes) fails e and e.kind is :forbidden

    // From Ann's account, it's Ann's answer.
    ann.send(childs_yes)
    expect ann.send(Server.answers.mine())[0].sessions[2].reason == "Waiting for Maya"
  })
}

test "a parent who is a leader can't keep out a no by taking the child out of the club"
    with scenarios {
  play(() => {
    (ids, ann) = (set_up([:maya]), made_leader("ann"))
    say("ann", ids.maya, :yes)
    no = answering("bo", ids.maya, :no)
    _ = ann.post_call(Server.children.mark_as_left(Seen.of(own_child(ann, ids.maya))))
    _ = signed_in("bo").post_call(no)
    _ = ann.post_call(Server.children.admit(Seen.of(own_child(ann, ids.maya))))
    expect statuses("ann") == List.filled(5, Status.blocked)
  })
}

test "an activity can be answered on its day, but not after" with scenarios {
  play(() => {
    ids = set_up([:maya], terms: terms_of("Quiz", "2027-03-01"))
    say("ann", ids.maya, :yes, "Quiz")
    late = answering("bo", ids.maya, :no, "Quiz")
    skip_days(1)
    expect signed_in("bo").send(late) fails e and e.message == "That activity is over."
  })
}

test "if a leader edits while a parent answers, the yes is never for unread terms" with scenarios {
  play(() => {
    (ids, leader) = (set_up([:maya]), signed_in("admin"))
    (ann, yes) = (signed_in("ann"), answering("ann", ids.maya, :yes))
    moved = Terms { ..climbing(), place: "A cliff" }
    editing = Server.planning.update(ids.activity, Edit.of(climbing(), moved))
    simulate(only: [], () => {
      replies =
        tasks.map_index(2, i => if i == 0 { ann.post_call(yes) } else { leader.post_call(editing) })

      expect replies.count(reply => reply.status() == 200) == 1
      form = copy ann.send(Server.answers.mine())[0]
      expect (form.sessions[0].status is :allowed) == (form.activity.terms == climbing())
    })
  })
}

test "an activity that has an answer can't be edited or deleted" with scenarios {
  play(() => {
    (ids, leader) = (set_up([:maya]), signed_in("admin"))
    say("ann", ids.maya, :no)
    moved = Terms { ..climbing(), place: "A cliff" }
    editing = Server.planning.update(ids.activity, Edit.of(climbing(), moved))
    expect leader.send(editing) fails e and e.message.contains("already answered")
    removing = Server.planning.remove(Seen.of(leader.send(Server.activities.one(ids.activity))))
    expect leader.send(removing) fails e and e.message.contains("already answered")
  })
}

test "when a whole family answers at once, no answer is lost" with scenarios {
  play(() => {
    ids = set_up([:theo])
    everyone = ["ann", "bo", "theo"].map(signed_in)
    sent = [
      answering("ann", ids.theo, :yes),
      answering("bo", ids.theo, :no),
      answering("theo", ids.theo, :yes),
    ]
    simulate(only: [], () => {
      _ = tasks.map_index(3, i => everyone[i].post_call(sent[i]))
      saved = everyone.map(person => person.send(Server.answers.mine())[0].question?.my_choice)
      expect saved == [some(:yes), some(:no), some(:yes)]
      expect statuses("ann") == [:blocked, :blocked, :blocked, :allowed, :allowed]
    })
  })
}

test "a yes that arrives late doesn't undo a no" with scenarios {
  play(() => {
    ids = set_up([:maya])
    late_yes = answering("ann", ids.maya, :yes)
    say("ann", ids.maya, :no)
    expect signed_in("ann").send(late_yes) fails e and e.code == "changed_elsewhere"
  })
}

test "a yes that arrives late doesn't undo a no that was given again" with scenarios {
  play(() => {
    ids = set_up([:maya])
    say("ann", ids.maya, :no)
    late_yes = answering("ann", ids.maya, :yes)
    if each(true, false) { say("ann", ids.maya, :yes) }
    say("ann", ids.maya, :no)
    expect signed_in("ann").send(late_yes) fails e and e.code == "changed_elsewhere"
    expect statuses("ann") == List.filled(5, Status.blocked)
  })
}

test "a press that arrives late is taken exactly if its sender has made no other since"
    with scenarios {
  play(() => {
    (ids, ann) = (set_up([:maya]), signed_in("ann"))
    if each(true, false) { say("ann", ids.maya, each(Choice.all)) }
    late_choice = each(Choice.all)
    late = answering("ann", ids.maya, late_choice)

    var newer: Choice? = none
    for _ in 0..each(0..=2) {
      choice = each(Choice.all)
      say("ann", ids.maya, choice)
      newer = choice
    }

    say("bo", ids.maya, :yes)
    expect (ann.post_call(late).status() == 200) == (newer is none)
    expect ann.send(Server.answers.mine())[0].question?.my_choice == (newer else late_choice)
  })
}
