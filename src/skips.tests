import tasks
import server/scenarios { anonymous, kill, start }
import ../share/queue { Spot }
import ../share/skipping { Move }
import ../share/terms { AgeRange, Terms }
import ./account { signed_in }
import ./birthdays
import ./helpers/actions {
  correct_birth_date, link_parent, listed, made_leader, made_up, mark_as_left, moving, say,
  set_ages, set_canceled, set_disabled, set_places, skip, take_back, undo, unlinking,
}
import ./helpers/clubs { full_club, ivy_before_jon, set_up }
import ./helpers/readings {
  entries_on_march, form_of, line_on_march, mail_from, month_of, on_march,
}
import ./helpers/samples { climbing, march, terms_of }
import ./history
import ./main { play, skip_days }
import ./registers { Tally }
import ./reminders

fn tally_on(day: Int) -> Tally {
  signed_in("admin").send(Server.registers.of_day(march(day))).registers[0].tally
}

// ## What a skip does

test "a skip is for one date, and outlasts another yes until it's undone" with scenarios {
  play(() => {
    ids = set_up()
    say("cy", ids.ivy, :yes)
    skip("cy", ids.ivy, 10)
    expect month_of(ids.ivy) == "in, not coming (cy), in, in, in"
    expect tally_on(10) == Tally { allowed: 0, reserves: 0, waiting: 3, not_coming: 1, blocked: 0 }
    say("cy", ids.ivy, :yes)
    expect month_of(ids.ivy) == "in, not coming (cy), in, in, in"
    undo("cy", ids.ivy, 10)
    expect month_of(ids.ivy) == "in, in, in, in, in"
  })
}

test "a skip gives that day's place to a reserve, and an undo doesn't take it back" with scenarios {
  play(() => {
    ids = ivy_before_jon()
    expect mail_from(() => skip("cy", ids.ivy, 10)) == ["di: Jon 10"]
    expect month_of(ids.jon) == "reserve 1, in, reserve 1, reserve 1, reserve 1"
    expect on_march(10, ids.ivy).spot == Spot.outside(0)
    expect mail_from(() => undo("cy", ids.ivy, 10)).is_empty()
    expect month_of(ids.ivy) == "in, reserve 1, in, in, in"
  })
}

test "a reserve who skips gives up their number for that day" with scenarios {
  play(() => {
    ids = ivy_before_jon()
    say("ann", ids.maya, :yes)
    expect mail_from(() => skip("di", ids.jon, 3)).is_empty()
    expect [3, 10].map(line_on_march) == ["Ivy, 1: Maya", "Ivy, 1: Jon, 2: Maya"]
    undo("di", ids.jon, 3)
    expect line_on_march(3) == "Ivy, 1: Maya, 2: Jon"
  })
}

fn reminder_reaches_di(activity_id: Str) -> Bool {
  since = scenarios.checkpoint()
  _ = signed_in("admin").send(Server.reminders.send(activity_id))
  scenarios.wait(1m)
  since.outgoing_calls("MAIL di@example.com").any(it => it.contains("waiting for your answer"))
}

test "a session can be skipped with no answer, and then causes no reminder" with scenarios {
  play(() => {
    ids = set_up()
    skip("di", ids.jon, 3)
    expect month_of(ids.jon) == "not coming (di), waiting, waiting, waiting, waiting"
    expect tally_on(3) == Tally { allowed: 0, reserves: 0, waiting: 3, not_coming: 1, blocked: 0 }
    expect reminder_reaches_di(ids.activity)

    skip_days(1)
    for day in [10, 17, 24, 31] { skip("di", ids.jon, day) }
    expect not reminder_reaches_di(ids.activity)
    undo("di", ids.jon, 10)
    expect month_of(ids.jon).starts_with("not coming (di), waiting, not coming (di)")
  })
}

test "a no is shown and counted in place of a skip, which outlasts it" with scenarios {
  play(() => {
    ids = set_up()
    say("cy", ids.ivy, :yes)
    skip("cy", ids.ivy, 10)
    say("cy", ids.ivy, :no)
    expect month_of(ids.ivy) == "blocked, blocked, blocked, blocked, blocked"
    expect [3, 10, 17, 24, 31].map(tally_on)
      == List.filled(5, Tally { allowed: 0, reserves: 0, waiting: 3, not_coming: 0, blocked: 1 })
    say("cy", ids.ivy, :yes)
    expect month_of(ids.ivy) == "in, not coming (cy), in, in, in"
  })
}

test "a young person's skip outlasts a cancellation and a restart" with scenarios {
  play(() => {
    ids = set_up()
    say("ann", ids.theo, :yes)
    say("theo", ids.theo, :yes)
    skip("theo", ids.theo, 10)
    expect form_of("ann", ids.theo).sessions[1].skipped_by == "Theo"
    for is_canceled in [true, false] { set_canceled(ids.activity, [10], is_canceled) }
    kill()
    start([])
    expect month_of(ids.theo) == "in, not coming (Theo), in, in, in"
  })
}

test "a session can be skipped on its day, but not after, and nor can a day with none"
    with scenarios {
  play(() => {
    ids = set_up()
    say("cy", ids.ivy, :yes)
    skip_days(2)
    skip("cy", ids.ivy, 3)
    (late_undo, late_skip) = (moving("cy", ids.ivy, :undo, 3), moving("di", ids.jon, :skip, 3))
    skip_days(1)
    for (name, call) in [("cy", late_undo), ("di", late_skip)] {
      expect signed_in(name).send(call) fails e
        and e.message == "That session's date has already passed."
    }

    expect month_of(ids.ivy) == "not coming (cy), in, in, in, in"
    expect signed_in("cy")
        .send(made_up(ids.activity, ids.ivy, 11, next_move: each(Move.all))) fails e
      and e.message == "This activity has no session on that date."
  })
}

// ## Each skip is its maker's own

test "only its maker undoes a skip, and a session stays skipped while any stands" with scenarios {
  play(() => {
    ids = set_up()
    for name in ["ann", "maya"] { say(name, ids.maya, :yes) }
    skip("ann", ids.maya, 24)
    for name in ["maya", "bo"] {
      expect signed_in(name).send(moving(name, ids.maya, :undo, 24, is_offered: false)) fails e
        and e.kind is :forbidden
      expect form_of(name, ids.maya).plans.all(it => it.next_move is :skip)
    }

    skip("maya", ids.maya, 24)
    expect month_of(ids.maya) == "in, in, in, not coming (ann and Maya), in"
    expect tally_on(24).not_coming == 1
    undo("ann", ids.maya, 24)
    expect month_of(ids.maya) == "in, in, in, not coming (Maya), in"
    undo("maya", ids.maya, 24)
    expect month_of(ids.maya) == "in, in, in, in, in"

    events = signed_in("maya").send(Server.history.of_child(ids.maya)).reversed()
    expect events[2..].map(it => (it.name, it.act)) == [
      ("ann", :moved(:skip, march(24))),
      ("Maya", :moved(:skip, march(24))),
      ("ann", :moved(:undo, march(24))),
      ("Maya", :moved(:undo, march(24))),
    ]
  })
}

test "a register names those who skipped in the order that their skips were made" with scenarios {
  play(() => {
    ids = set_up([:maya, :theo])
    for name in ["bo", "maya", "ann"] { skip(name, ids.maya, 24) }
    expect on_march(24, ids.maya).skipped_by == "bo and Maya and ann"
    undo("bo", ids.maya, 24)
    skip("bo", ids.maya, 24)
    expect on_march(24, ids.maya).skipped_by == "Maya and ann and bo"
  })
}

// ## Who may, and when

test "only someone whose answer is needed that day can skip it, or undo a skip" with scenarios {
  play(() => {
    ids = set_up()
    expect form_of("ann", ids.theo).plans.map(it => it.day.day) == [3, 10, 17]
    expect form_of("maya", ids.maya).plans.map(it => it.day.day) == [17, 24, 31]
    expect form_of("admin", ids.maya).plans.is_empty()

    move = each(Move.all)
    if move is :undo {
      skip("theo", ids.theo, 24)
      skip("ann", ids.maya, 10)
    }

    (for_theo, for_maya) = (moving("theo", ids.theo, move, 24), moving("ann", ids.maya, move, 10))
    expect signed_in("ann").send(for_theo) fails e and e.message.contains("decide alone")
    expect signed_in("maya").send(for_maya) fails e and e.message.contains("only a parent")
    expect signed_in("admin").send(for_maya) fails e and e.kind is :forbidden
    expect signed_in(each("cy", "theo")).send(for_maya) fails e and e.kind is :not_found
    expect anonymous().send(for_maya) fails e and e.kind is :signed_out
    expect signed_in(if move is :undo { "ann" } else { "bo" }).send(for_maya) succeeds
  })
}

test "a session that isn't one of the child's can't be skipped" with scenarios {
  play(() => {
    ids = set_up(terms: Terms { ..climbing(), age_range: AgeRange { youngest: 12 } })
    expect signed_in("ann").send(made_up(ids.activity, ids.maya, 10)) fails e
      and e.message == "Maya is outside this activity's age range on that date."
    mark_as_left(ids.maya)
    expect signed_in("ann").send(made_up(ids.activity, ids.maya, 17)) fails e
      and e.message == "Maya isn't in the club at the moment."
  })
}

test "a skip or a cancellation is refused for its date first, with the same reasons"
    with scenarios {
  play(() => {
    ids = set_up([:maya, :theo])
    skip_days(3)
    mark_as_left(ids.maya)
    (no_session, passed) =
      ("This activity has no session on that date.", "That session's date has already passed.")
    for (day, refusal) in [
      (2, no_session),
      (3, passed),
      (10, "Maya isn't in the club at the moment."),
    ] {
      expect signed_in("ann").send(made_up(ids.activity, ids.maya, day)) fails e
        and e.message == refusal
    }

    expect set_canceled(ids.activity, [10, 11], true) fails e and e.message == no_session
    expect set_canceled(ids.activity, [10, 3], true) fails e and e.message == passed
    expect entries_on_march(10).map(it => it.name) == ["Theo"]
  })
}

test "a canceled session can be skipped, which moves its queue with no mail" with scenarios {
  play(() => {
    ids = ivy_before_jon()
    expect mail_from(() => {
      set_canceled(ids.activity, [10], true)
      skip("cy", ids.ivy, 10)
      set_canceled(ids.activity, [10], false)
    }).is_empty()

    expect [10, 17].map(line_on_march) == ["Jon", "Ivy, 1: Jon"]
  })
}

// ## A skip counts just when its maker's no would

test "a skip stops counting when the ages take its maker's say, and counts when that returns"
    with scenarios {
  play(() => {
    ids = set_up(places: 1)
    for name in ["ann", "theo"] { say(name, ids.theo, :yes) }
    say("cy", ids.ivy, :yes)
    skip("bo", ids.theo, 10)
    expect line_on_march(10) == "Ivy"
    set_ages(signed_in("admin"), 12, 15)
    expect month_of(ids.theo) == "in, reserve 1, in, in, in"
    expect form_of("theo", ids.theo).sessions.all(it => it.skipped_by is none)
    set_ages(signed_in("admin"), 12, 16)
    expect month_of(ids.theo) == "in, not coming (bo), in, in, in"
  })
}

test "a skip counts while its maker is disabled, but not on a day when they're unlinked"
    with scenarios {
  play(() => {
    ids = set_up()
    say("ann", ids.maya, :yes)
    for day in [3, 10] { skip("bo", ids.maya, day) }
    set_disabled("bo", true)
    expect month_of(ids.maya).starts_with("not coming (bo), not coming (bo), ")
    skip_days(3)
    signed_in("admin").send(unlinking(ids.maya, "bo"))
    expect month_of(ids.maya).starts_with("not coming (bo), in, ")
    expect signed_in("ann").send(Server.history.of_child(ids.maya)).size == 3
    set_disabled("bo", false)
    link_parent(ids.maya, "bo")
    expect month_of(ids.maya).starts_with("not coming (bo), not coming (bo), ")
  })
}

test "a corrected birth date can end a skip's effect, and the child's leaving can't"
    with scenarios {
  play(() => {
    ids = set_up(terms: terms_of("Climbing", "2027-03-10"))
    for name in ["bo", "theo"] { skip(name, ids.theo, 10) }
    mark_as_left(ids.theo)
    take_back(ids.theo)
    for (born, names) in [
      ("2010-03-24", "Theo"), ("2017-03-24", "bo"), ("2011-03-24", "bo and Theo"),
    ] {
      correct_birth_date(ids.theo, samples.day(born))
      expect on_march(10, ids.theo).skipped_by == names
    }
  })
}

test "a skip that doesn't count holds back no reminder" with scenarios {
  play(() => {
    ids = set_up(terms: terms_of("Climbing", "2027-03-10"))
    link_parent(ids.jon, "bo")
    skip("bo", ids.jon, 10)
    expect not reminder_reaches_di(ids.activity)
    signed_in("admin").send(unlinking(ids.jon, "bo"))
    skip_days(1)
    expect reminder_reaches_di(ids.activity)
  })
}

test "a leader can't get round a skip in her own family by changing the ages" with scenarios {
  play(() => {
    (ids, ann) = (set_up(), made_leader("ann"))
    for name in ["ann", "theo"] { say(name, ids.theo, :yes) }
    skip("bo", ids.theo, 10)
    skip("theo", ids.theo, 31)
    expect set_ages(ann, 12, 15) fails e and e.message.contains("leader from outside the family")
    set_ages(ann, 12, 18)
    expect ann.send(moving("ann", ids.theo, :undo, 31, is_offered: false)) fails e
      and e.kind is :forbidden
    skip("ann", ids.theo, 24)
    set_ages(signed_in("admin"), 12, 16)
    expect month_of(ids.theo) == "in, not coming (bo), in, in, not coming (Theo)"
  })
}

// ## What a skip leaves alone

test "a skip doesn't reach a sibling, or another activity on the same day" with scenarios {
  play(() => {
    (ids, _) = (set_up(), listed(terms_of("Quiz", "2027-03-10")))
    skip("ann", ids.maya, 10)
    registers = signed_in("admin").send(Server.registers.of_day(march(10))).registers
    expect registers.map(
      it => it.entries
        .filter(entry => entry.standing.is_not_coming())
        .map(entry => entry.name)
        .join(", ")
    ) == ["Maya", ""]
  })
}

test "birthday warnings take no notice of skips" with scenarios {
  play(() => {
    ids = set_up()
    say("ann", ids.maya, :yes)
    for day in [17, 24, 31] { skip("ann", ids.maya, day) }
    flagged = signed_in("ann").send(Server.birthdays.coming()).filter(it => it.ends_a_permission)
    expect flagged.flat_map(it => it.effects).map(it => (it.becomes.day, it.becomes.reason))
      == [(march(17), "Waiting for Maya")]
  })
}

test "a skipped child has no place for a first limit to keep" with scenarios {
  play(() => {
    ids = set_up(terms: terms_of("Climbing", "2027-03-10"))
    for (name, child_id) in [("cy", ids.ivy), ("di", ids.jon)] { say(name, child_id, :yes) }
    skip("di", ids.jon, 10)
    set_places(ids.activity, 1)
    undo("di", ids.jon, 10)
    expect line_on_march(10) == "Ivy, 1: Jon"
  })
}

// ## Screens that are out of date

test "a skip is refused if it would give up something that its form didn't show" with scenarios {
  play(() => {
    ids = ivy_before_jon()
    (unwarned, as_reserve) = (moving("bo", ids.maya, :skip, 3), moving("di", ids.jon, :skip, 3))
    say("ann", ids.maya, :yes)
    as_second_reserve = moving("bo", ids.maya, :skip, 3)
    skip("cy", ids.ivy, 3)
    for (name, call) in [("bo", unwarned), ("di", as_reserve)] {
      expect signed_in(name).send(call) fails e and e.code == "changed_elsewhere"
    }

    expect line_on_march(3) == "Jon, 1: Maya"
    expect signed_in("bo").send(as_second_reserve) succeeds
  })
}

test "a skip or an undo that arrives late doesn't overturn a newer one" with scenarios {
  play(() => {
    ids = set_up()
    late_skip = moving("cy", ids.ivy, :skip, 10)
    skip("cy", ids.ivy, 10)
    late_undo = moving("cy", ids.ivy, :undo, 10)
    undo("cy", ids.ivy, 10)
    expect signed_in("cy").send(late_skip) fails e and e.code == "changed_elsewhere"
    skip("cy", ids.ivy, 10)
    expect signed_in("cy").send(late_undo) fails e and e.code == "changed_elsewhere"
  })
}

test "when several people skip at once, each child is skipped once and the rest move up"
    with scenarios {
  play(() => {
    ids = full_club()
    senders = [("cy", ids.ivy), ("ann", ids.theo), ("theo", ids.theo)]
    clients = senders.map(((name, _)) => signed_in(name))
    sent = senders.map(((name, child_id)) => moving(name, child_id, :skip, 10))
    simulate(only: [], () => {
      statuses = tasks.map_index(3, i => clients[i].post_call(sent[i]).status())
      expect statuses[0] == 200 and statuses.sorted() == [200, 200, 400]
      expect [3, 10].map(line_on_march) == ["Ivy, Jon, 1: Maya, 2: Theo", "Jon, Maya"]
    })
  })
}
