// Who gets the places in a session that has a limit.
import calls { Edit }
import tasks
import test_tabs { css }
import server/scenarios { kill, start, wait }
import ../share/child { Details }
import ../share/queue { Spot }
import ./account { joined, signed_in }
import ./answers
import ./birthdays
import ./helpers/actions {
  answering, correct_birth_date, enrolled, link_parent, listed, mark_as_left, say, set_ages,
  set_canceled, set_disabled, set_places, take_back, unlinking,
}
import ./helpers/clubs { full_club, ivy_before_jon, set_up }
import ./helpers/readings { entries_on_march, form_of, line_on_march, on_march, periods }
import ./helpers/samples { climbing, day, march, maya }
import ./main { play, skip_days }
import ./planning
import ./registers

fn spots(name: Str, child_id: Str) -> List<Spot> {
  form_of(name, child_id).sessions.map(it => it.spot)
}

test "each session has its own queue, in the order that consent became complete" with scenarios {
  play(() => {
    (ids, leader) = (set_up(places: 2), signed_in("admin"))
    say("cy", ids.ivy, :yes)
    expect spots("ann", ids.maya) == List.filled(5, Spot.outside(1))
    say("di", ids.jon, :yes)
    for id in [ids.maya, ids.theo] { expect spots("ann", id) == List.filled(5, Spot.outside(0)) }

    say("ann", ids.maya, :yes)
    say("ann", ids.theo, :yes)
    say("theo", ids.theo, :yes)
    expect [3, 17].map(line_on_march) == ["Ivy, Jon, 1: Maya, 2: Theo", "Ivy, Jon, 1: Theo"]
    expect on_march(17, ids.maya).missing == [:young_person]
    expect leader.send(Server.birthdays.coming())
        .filter(it => it.ends_a_permission)
        .map(it => it.name)
      == ["Maya"]
    expect leader.send(Server.registers.of_day(march(17))).registers[0].tally
      == registers.Tally { allowed: 2, reserves: 1, waiting: 1, not_coming: 0, blocked: 0 }

    for (name, child_id) in [("maya", ids.maya), ("cy", ids.ivy), ("bo", ids.maya)] {
      say(name, child_id, :yes)
      expect [3, 17].map(line_on_march)
        == ["Ivy, Jon, 1: Maya, 2: Theo", "Ivy, Jon, 1: Theo, 2: Maya"]
    }

    expect spots("ann", ids.maya)
      == [:reserve(1), :reserve(1), :reserve(2), :reserve(2), :reserve(2)]
  })
}

test "nothing that a reserve's parent is sent names those who have the places" with scenarios {
  play(() => {
    (ids, ann) = (full_club(), signed_in("ann"))
    replies = [
      ann.post_call(Server.answers.mine()),
      ann.post_call(Server.birthdays.coming()),
      ann.post_call(Server.registers.of_day(march(3))),
      ann.post_call(Server.registers.of_activity(ids.activity)),
      ann.post_call(Server.registers.next_sessions()),
    ]
    for reply in replies {
      expect reply.status() == 200
      for secret in ["Ivy", "Jon", ids.ivy[..], ids.jon[..]] { expect not reply.contains(secret) }
    }

    expect ann.send(Server.registers.next_sessions())[0].tally
      == registers.Tally { allowed: 0, reserves: 2, waiting: 0, not_coming: 0, blocked: 0 }
  })
}

test "reserves move up from today, and whoever left rejoins at the back" with scenarios {
  play(() => {
    ids = full_club()
    skip_days(3)
    as_it_was = entries_on_march(3)
    say("cy", ids.ivy, :no)
    expect entries_on_march(3) == as_it_was
    expect [10, 17].map(line_on_march) == ["Jon, Maya, 1: Theo", "Jon, Theo, 1: Maya"]
    say("cy", ids.ivy, :yes)
    expect line_on_march(10) == "Jon, Maya, 1: Theo, 2: Ivy"
  })
}

test "unlinking and disabling move the queue as an answer would" with scenarios {
  play(() => {
    ids = set_up(places: 1)
    say("ann", ids.maya, :yes)
    say("cy", ids.ivy, :yes)
    say("bo", ids.maya, :no)
    say("di", ids.jon, :yes)
    signed_in("admin").send(unlinking(ids.maya, "bo"))
    expect line_on_march(3) == "Ivy, 1: Jon, 2: Maya"
    set_disabled("cy", true)
    expect line_on_march(3) == "Jon, 1: Maya"
    expect on_march(3, ids.ivy).missing == [:parent]

    // Bo's no counts again.
    link_parent(ids.maya, "bo")
    expect line_on_march(3) == "Jon"
  })
}

test "a leaving or a corrected birth date frees a place, and undoing it doesn't take it back"
    with scenarios {
  play(() => {
    ids = ivy_before_jon()
    if each(true, false) {
      mark_as_left(ids.ivy)
      take_back(ids.ivy)
      say("cy", ids.ivy, :yes)
    } else {
      correct_birth_date(ids.ivy, day("2014-06-01"))
      correct_birth_date(ids.ivy, day("2017-06-01"))
    }

    expect line_on_march(3) == "Jon, 1: Ivy"
  })
}

test "if one change brings in several children, the older goes first" with scenarios {
  play(() => {
    ids = set_up(places: 1)
    say("ann", ids.maya, :yes)
    say("ann", ids.theo, :yes)
    set_ages(signed_in("admin"), 16, 18)
    expect [10, 17, 24].map(line_on_march) == ["Maya, 1: Theo", "Theo, 1: Maya", "Maya"]
    expect on_march(24, ids.theo).missing == [:young_person]
  })
}

test "of twins, whoever was registered first goes first" with scenarios {
  play(() => {
    (ann, _) = (joined("ann"), listed(climbing(), places: 1))
    twins = ["Zoe", "Abe"].map(name => enrolled(ann, Details { ..maya(), name }))
    for id in twins.reversed() { say("ann", id, :yes) }
    set_ages(signed_in("admin"), 13, 16)
    expect [10, 17].map(line_on_march) == ["Abe, 1: Zoe", "Zoe, 1: Abe"]
  })
}

test "a canceled session's queue carries on" with scenarios {
  play(() => {
    ids = ivy_before_jon()
    set_canceled(ids.activity, [3], true)
    say("cy", ids.ivy, :no)
    say("ann", ids.maya, :yes)
    say("cy", ids.ivy, :yes)
    set_canceled(ids.activity, [3], false)
    expect line_on_march(3) == "Jon, 1: Maya, 2: Ivy"
  })
}

test "a session that's added by an edit has the limit that applies by then" with scenarios {
  play(() => {
    quiz = samples.terms_of("Climbing", "2027-03-05")
    ids = set_up(terms: quiz, places: 1)
    _ = signed_in("admin").send(Server.planning.update(ids.activity, Edit.of(quiz, climbing())))
    expect spots("cy", ids.ivy) == List.filled(5, Spot.outside(1))

    set_places(ids.activity, none)
    _ = signed_in("admin").send(Server.planning.update(ids.activity, Edit.of(climbing(), quiz)))
    expect spots("cy", ids.ivy) == [:unlimited]
  })
}

test "of two yeses at the same moment, the same one has the place in every session, for good"
    with scenarios {
  play(() => {
    ids = set_up([:ivy, :jon], places: 1)
    parents = ["cy", "di"].map(signed_in)
    yeses = [answering("cy", ids.ivy, :yes), answering("di", ids.jon, :yes)]
    simulate(only: [], () => {
      expect tasks.map_index(2, i => parents[i].post_call(yeses[i]).status()) == [200, 200]
      line = line_on_march(3)
      expect line == "Ivy, 1: Jon" or line == "Jon, 1: Ivy"
      kill()
      start([])
      expect [3, 10, 17, 24, 31].map(line_on_march) == List.filled(5, line)
    })
  })
}

// ## Through the page

test "a form shows the places that are left, and then the child's place or number"
    with scenarios, test_tabs {
  play(() => {
    (ids, tab) = (set_up(places: 2), signed_in("ann").open_tab("/"))
    say("cy", ids.ivy, :yes)
    say("ann", ids.maya, :yes)
    tab.visit("/children/{ids.maya}")
    expect periods(tab) == [
      "Mar 3 to Mar 10 | Age 11 · Parent decides | ann said yes | May take part",
      "Mar 17 to Mar 31 | Age 12 · Both agree | Waiting for Maya | Answer missing | 1 place left",
    ]

    tab.visit("/children/{ids.theo}")
    expect periods(tab) == [
      "Mar 3 to Mar 10 | Age 15 · Both agree | Waiting for ann or bo, and for Theo | Answer missing | Full",
      "Mar 17 | Age 15 · Both agree | Waiting for ann or bo, and for Theo | Answer missing | 1 place left",
      "Mar 24 to Mar 31 | Age 16 · Decides alone | Waiting for Theo | Answer missing | 1 place left",
    ]
    expect tab.texts(css(".periods .birthday")) == ["Age 16 · Decides alone"]

    say("theo", ids.theo, :yes)
    tab.click("Say yes to Climbing for Theo")
    expect periods(tab)[..2] == [
      "Mar 3 to Mar 10 | Age 15 · Both agree | ann and Theo said yes | Reserve 1",
      "Mar 17 | Age 15 · Both agree | ann and Theo said yes | May take part",
    ]

    set_canceled(ids.activity, [10, 17], true)
    wait(5s)
    expect tab.texts(css(".if-restored")) == ["If restored: Mar 10, Reserve 1; Mar 17, Has a place"]
  })
}

test "a register lists the reserves last and in order, however it's sorted"
    with scenarios, test_tabs {
  play(() => {
    _ = full_club()
    tab = signed_in("admin").open_tab("/calendar?date=2027-03-17")
    listed = css("tbody .row-link, tbody .badge, section h3")
    reserves: List<Text> = ["Reserves", "Theo", "Reserve 1", "Maya", "Reserve 2"]
    expect tab.texts(listed) == ["Ivy", "May take part", "Jon", "May take part"] + reserves
    for _ in 0..2 { tab.click(css("th button", text: "Child")) }
    expect tab.texts(listed) == ["Jon", "May take part", "Ivy", "May take part"] + reserves
    expect tab.texts(css(".tally .status")) == ["2 may take part", "2 on reserve"]

    home = signed_in("ann").open_tab("/calendar?date=2027-03-17")
    expect home.texts(listed) == reserves and home.count(css("table")) == 1
  })
}

test "a reserve's birthday is flagged, without promising a place" with scenarios, test_tabs {
  play(() => {
    say("ann", ivy_before_jon().maya, :yes)
    expect signed_in("ann").open_tab("/").texts(css(".lapsing h3, .lapsing .badge"))
      == ["Maya turns 12", "Consent complete", "Answer missing"]
  })
}
