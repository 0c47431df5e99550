import calls { Seen }
import test_tabs { BrowserTab, css }
import server/scenarios { wait }
import ../share/child { Details }
import ./account { joined, signed_in }
import ./birthdays
import ./children
import ./helpers/actions {
  answering, enrolled, listed, registered, say, say_for, set_ages, set_time_zone, skip,
}
import ./helpers/clubs { household, sample_club, three_families }
import ./helpers/readings { own_child }
import ./helpers/samples { climbing, day, maya, terms_of, theo }
import ./main { play, skip_days }

fn rows_on(tab: BrowserTab, date: Str) -> List<Text> {
  tab.visit("/calendar?date={date}")
  tab.texts(css("tbody tr > *")).chunks(5).map(row => row.join(" | "))
}

test "the register follows each child's age on its date" with scenarios, test_tabs {
  play(() => {
    (home, _) = sample_club()
    tab = signed_in("admin").open_tab("/calendar")
    expect rows_on(tab, "2027-03-10") == [
      "Maya | May take part | ann said yes | Parent decides | 11",
      "Theo | Blocked | cy said no | Both agree | 15",
      "Zoe | Answer missing | Waiting for di, and for Zoe, who has no account yet | Both agree | 14",
    ]
    expect rows_on(tab, "2027-03-24")[..2] == [
      "Maya | Answer missing | Waiting for Maya | Both agree | 12",
      "Theo | May take part | Theo said yes | Decides alone | 16",
    ]
    expect tab.texts(css(".tally .status")) == ["1 may take part", "2 waiting"]
    expect (tab.attribute(css(".bar-waiting"), "style") else "").contains("flex-grow: 2")
    expect rows_on(home.ann.open_tab("/"), "2027-03-10")
      == ["Maya | May take part | ann said yes | Parent decides | 11"]
  })
}

test "any date can be reached, and one with nothing on leads to the next"
    with scenarios, test_tabs {
  play(() => {
    _ = listed(climbing())
    tab = signed_in("admin").open_tab("/calendar")
    tab.click("Go to the next one, on Mar 3, 2027")
    expect tab.is_visible("No children are in the club on this day.")
    expect tab.is_visible("Mar 3, 2027, 1 session")
    tab.click("Next week")
    tab.click("Mar 12, 2027, 0 sessions")
    expect tab.is_visible("Go to the next one, on Mar 17, 2027")
    tab.type("Go to a date", "9999-12-31")
    tab.click("Go")
    expect tab.is_visible("Friday, December 31, 9999")
  })
}

test "an activity counts each of its sessions, unless it's canceled" with scenarios, test_tabs {
  play(() => {
    (_, id) = sample_club()
    tab = signed_in("admin").open_tab("/activities/{id}")
    tab.click("Cancel Mar 3, 2027")
    tab.click("Cancel Mar 31, 2027")
    expect tab.texts(css(".tally .status")).join(", ")
      == "1 may take part, 1 waiting, 1 blocked, 2 waiting, 1 blocked, 1 may take part, 2 waiting"
    expect rows_on(tab, "2027-03-03").is_empty() and tab.is_visible("This session is canceled.")
  })
}

test "a past day isn't changed by new answers, ages, members or leavers" with scenarios, test_tabs {
  play(() => {
    (home, _) = sample_club()
    skip_days(2)
    say(home.bo, :yes)
    skip_days(1)
    leader = signed_in("admin")
    tab = leader.open_tab("/")
    as_it_was = rows_on(tab, "2027-03-03")
    expect as_it_was[0].contains("ann and bo said yes")

    say(home.ann, :no)
    set_ages(leader, 8, 10)
    _ = enrolled(home.bo, Details { name: "Abe", born: day("2018-01-01") })
    leader.send(Server.children.mark_as_left(Seen.of(own_child(home.ann, home.child_id))))
    expect rows_on(tab, "2027-03-03") == as_it_was
    expect rows_on(tab, "2027-03-10").map(row => Text(row.cut(' ').0)) == ["Abe", "Theo", "Zoe"]
    expect rows_on(tab, "2027-03-10")[1].contains("May take part")
  })
}

test "putting the date back doesn't let a leader change the ages of a past session" with scenarios {
  play(() => {
    (_, leader) = (sample_club(), signed_in("admin"))
    skip_days(3)
    as_it_was = leader.send(Server.registers.of_day(day("2027-03-03")))
    if each(true, false) { set_ages(leader, 8, 10) }
    expect set_ages(leader, 8, 10, zone: "Pacific/Honolulu") fails e
      and e.message.contains("another hour")
    expect leader.send(Server.registers.of_day(as_it_was.date)) == as_it_was
    wait(1h)
    expect set_ages(leader, 8, 10, zone: "Pacific/Honolulu") succeeds
  })
}

test "a register that's left open moves on to the next day" with scenarios, test_tabs {
  play(() => {
    leader = signed_in("admin")
    set_time_zone(leader, "Pacific/Honolulu")
    tab = leader.open_tab("/calendar")
    expect tab.is_visible("Sunday, February 28, 2027")
    wait(62m)
    expect tab.is_visible("Monday, March 1, 2027")
  })
}

test "a leader's home screen has what needs their attention" with scenarios, test_tabs {
  play(() => {
    (home, _) = sample_club()
    _ = listed(terms_of("Quiz", "2027-03-02"))
    tab = signed_in("admin").open_tab("/")
    expect tab.texts(css(".to-confirm b")) == ["Pip"]
    expect tab.texts(css(".sessions .title, .sessions .status"))
      == ["Quiz", "3 waiting", "Climbing", "1 may take part", "1 waiting", "1 blocked"]
    expect tab.texts(css(".lapsing h3")) == ["Maya turns 12"]
    expect home.own.open_tab("/").texts(css(".lapsing h3")) == ["Maya turns 12"]
  })
}

test "a large club's register is all on one page" with scenarios, test_tabs {
  set_time_limit(2m)
  play(() => {
    (ann, leader, _) = (joined("ann"), signed_in("admin"), listed(climbing()))
    for number in 1..=120 {
      child = registered(ann, Details { ..maya(), name: "Child {number}" })
      leader.send(Server.children.admit(Seen.of(child)))
    }

    expect rows_on(leader.open_tab("/"), "2027-03-03").size == 120
  })
}

test "a child who leaves is off today's register, and nobody is asked about them" with scenarios {
  play(() => {
    (home, leader) = (household(maya()), signed_in("admin"))
    _ = (enrolled(home.ann, theo()), listed(terms_of("Quiz", "2027-03-01")))
    late = answering(home.ann, :yes)
    leader.send(Server.children.mark_as_left(Seen.of(own_child(home.ann, home.child_id))))
    expect leader.send(Server.registers.of_day(none)).registers[0].entries.map(it => it.name)
      == ["Theo"]
    expect leader.send(Server.birthdays.coming()).map(it => it.name) == ["Theo"]
    expect home.ann.send(late) fails e and e.message == "Maya isn't in the club at the moment."
  })
}

test "a register shows who isn't coming and who said so, in print too, and counts them apart"
    with scenarios, test_tabs {
  play(() => {
    ids = three_families(climbing())
    for (name, child_id) in [("cy", ids.ivy), ("di", ids.jon)] { say_for(name, child_id, :yes) }
    say_for("theo", ids.theo, :no)
    for (name, child_id) in [("cy", ids.ivy), ("bo", ids.maya), ("ann", ids.theo)] {
      skip(name, child_id, 10)
    }

    tab = signed_in("admin").open_tab("/")
    expect rows_on(tab, "2027-03-10") == [
      "Ivy | Not coming | Skipped by cy | Parent decides | 9",
      "Jon | May take part | di said yes | Parent decides | 10",
      "Maya | Not coming | Skipped by bo | Parent decides | 11",
      "Theo | Blocked | Theo said no | Both agree | 15",
    ]
    expect tab.texts(css(".tally .status")) == ["1 may take part", "2 not coming", "1 blocked"]
    tab.click(css("th button", text: "Status"))
    expect tab.texts(css("tbody .row-link")) == ["Jon", "Ivy", "Maya", "Theo"]
    tab.set_printing(true)
    expect tab.is_visible("Skipped by cy") and tab.texts(css("tbody .badge"))[1] == "Not coming"
  })
}
