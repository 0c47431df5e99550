import calls { Seen }
import test_tabs { css }
import server/scenarios { wait }
import ../share/child { Details }
import ./account { joined, signed_in }
import ./birthdays
import ./children
import ./helpers/actions {
  answering, enrolled, listed, mark_as_left, registered, say, set_ages, set_time_zone, skip,
}
import ./helpers/clubs { mixed_answers, set_up }
import ./helpers/readings { rows_on }
import ./helpers/samples { climbing, day, maya, terms_of }
import ./main { play, skip_days }

test "the register follows each child's age on its date" with scenarios, test_tabs {
  play(() => {
    ids = mixed_answers()
    tab = signed_in("admin").open_tab("/calendar")
    expect rows_on(tab, "2027-03-10") == [
      "Maya | May take part | ann said yes | Parent decides | 11",
      "Theo | Blocked | cy said no | Both agree | 15",
      "Zoe | Answer missing | Waiting for di, and for Zoe, who has no account yet | Both agree | 14",
    ]
    expect rows_on(tab, "2027-03-24")[..2] == [
      "Maya | Answer missing | Waiting for Maya | Both agree | 12",
      "Theo | May take part | Theo said yes | Decides alone | 16",
    ]
    expect tab.texts(css(".tally .status")) == ["1 may take part", "2 waiting"]
    expect (tab.attribute(css(".bar-waiting"), "style") else "").contains("flex-grow: 2")
    expect rows_on(signed_in("ann").open_tab("/"), "2027-03-10")
      == ["Maya | May take part | ann said yes | Parent decides | 11"]
  })
}

test "any date can be reached, and one with nothing on leads to the next"
    with scenarios, test_tabs {
  play(() => {
    _ = listed(climbing())
    tab = signed_in("admin").open_tab("/calendar")
    tab.click("Go to the next one, on Mar 3, 2027")
    expect tab.is_visible("No children are in the club on this day.")
    expect tab.is_visible("Mar 3, 2027, 1 session")
    tab.click("Next week")
    tab.click("Mar 12, 2027, 0 sessions")
    expect tab.is_visible("Go to the next one, on Mar 17, 2027")
    tab.type("Go to a date", "9999-12-31")
    tab.click("Go")
    expect tab.is_visible("Friday, December 31, 9999")
  })
}

test "an activity counts each of its sessions, unless it's canceled" with scenarios, test_tabs {
  play(() => {
    ids = mixed_answers()
    tab = signed_in("admin").open_tab("/activities/{ids.activity}")
    tab.click("Cancel Mar 3, 2027")
    tab.click("Cancel Mar 31, 2027")
    expect tab.texts(css(".tally .status")).join(", ")
      == "1 may take part, 1 waiting, 1 blocked, 2 waiting, 1 blocked, 1 may take part, 2 waiting"
    expect rows_on(tab, "2027-03-03").is_empty() and tab.is_visible("This session is canceled.")
  })
}

test "a past day isn't changed by new answers, ages, members or leavers" with scenarios, test_tabs {
  play(() => {
    ids = mixed_answers()
    skip_days(2)
    say("bo", ids.maya, :yes)
    skip_days(1)
    leader = signed_in("admin")
    tab = leader.open_tab("/")
    as_it_was = rows_on(tab, "2027-03-03")
    expect as_it_was[0].contains("ann and bo said yes")

    say("ann", ids.maya, :no)
    set_ages(leader, 8, 10)
    _ = enrolled(signed_in("bo"), Details { name: "Abe", born: day("2018-01-01") })
    mark_as_left(ids.maya)
    expect rows_on(tab, "2027-03-03") == as_it_was
    expect rows_on(tab, "2027-03-10").map(row => Text(row.cut(' ').0)) == ["Abe", "Theo", "Zoe"]
    expect rows_on(tab, "2027-03-10")[1].contains("May take part")
  })
}

test "putting the date back doesn't let a leader change the ages of a past session" with scenarios {
  play(() => {
    (_, leader) = (mixed_answers(), signed_in("admin"))
    skip_days(3)
    as_it_was = leader.send(Server.registers.of_day(day("2027-03-03")))
    if each(true, false) { set_ages(leader, 8, 10) }
    expect set_ages(leader, 8, 10, zone: "Pacific/Honolulu") fails e
      and e.message.contains("another hour")
    expect leader.send(Server.registers.of_day(as_it_was.date)) == as_it_was
    wait(1h)
    expect set_ages(leader, 8, 10, zone: "Pacific/Honolulu") succeeds
  })
}

test "a register that's left open moves on to the next day" with scenarios, test_tabs {
  play(() => {
    leader = signed_in("admin")
    set_time_zone(leader, "Pacific/Honolulu")
    tab = leader.open_tab("/calendar")
    expect tab.is_visible("Sunday, February 28, 2027")
    wait(62m)
    expect tab.is_visible("Monday, March 1, 2027")
  })
}

test "a leader's home screen has what needs their attention" with scenarios, test_tabs {
  play(() => {
    ids = mixed_answers()
    _ = listed(terms_of("Quiz", "2027-03-02"))
    tab = signed_in("admin").open_tab("/")
    expect tab.texts(css(".to-confirm b")) == ["Pip"]
    expect tab.texts(css(".sessions .title, .sessions .status"))
      == ["Quiz", "3 waiting", "Climbing", "1 may take part", "1 waiting", "1 blocked"]
    expect tab.texts(css(".lapsing h3")) == ["Maya turns 12"]
    expect signed_in("maya").open_tab("/").texts(css(".lapsing h3")) == ["Maya turns 12"]
  })
}

test "a large club's register is all on one page" with scenarios, test_tabs {
  set_time_limit(2m)
  play(() => {
    (ann, leader, _) = (joined("ann"), signed_in("admin"), listed(climbing()))
    for number in 1..=120 {
      child = registered(ann, Details { ..maya(), name: "Child {number}" })
      leader.send(Server.children.admit(Seen.of(child)))
    }

    expect rows_on(leader.open_tab("/"), "2027-03-03").size == 120
  })
}

test "a child who leaves is off today's register, and nobody is asked about them" with scenarios {
  play(() => {
    ids = set_up([:maya, :theo], terms: terms_of("Quiz", "2027-03-01"))
    (late, leader) = (answering("ann", ids.maya, :yes, "Quiz"), signed_in("admin"))
    mark_as_left(ids.maya)
    expect leader.send(Server.registers.of_day(none)).registers[0].entries.map(it => it.name)
      == ["Theo"]
    expect leader.send(Server.birthdays.coming()).map(it => it.name) == ["Theo"]
    expect signed_in("ann").send(late) fails e
      and e.message == "Maya isn't in the club at the moment."
  })
}

test "a register shows who isn't coming and who said so, in print too, and counts them apart"
    with scenarios, test_tabs {
  play(() => {
    ids = set_up()
    for (name, child_id) in [("cy", ids.ivy), ("di", ids.jon)] { say(name, child_id, :yes) }
    say("theo", ids.theo, :no)
    for (name, child_id) in [("cy", ids.ivy), ("bo", ids.maya), ("ann", ids.theo)] {
      skip(name, child_id, 10)
    }

    tab = signed_in("admin").open_tab("/")
    expect rows_on(tab, "2027-03-10") == [
      "Ivy | Not coming | Skipped by cy | Parent decides | 9",
      "Jon | May take part | di said yes | Parent decides | 10",
      "Maya | Not coming | Skipped by bo | Parent decides | 11",
      "Theo | Blocked | Theo said no | Both agree | 15",
    ]
    expect tab.texts(css(".tally .status")) == ["1 may take part", "2 not coming", "1 blocked"]
    tab.click(css("th button", text: "Status"))
    expect tab.texts(css("tbody .row-link")) == ["Jon", "Ivy", "Maya", "Theo"]
    tab.set_printing(true)
    expect tab.is_visible("Skipped by cy") and tab.texts(css("tbody .badge"))[1] == "Not coming"
  })
}
