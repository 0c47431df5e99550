// The consent forms, as a family sees them on the page.
import calls { Edit }
import test_tabs { css }
import server/scenarios { wait }
import ../share/consent { Choice }
import ../share/terms { Terms }
import ./account { joined, signed_in }
import ./helpers/actions { enrolled, listed, say }
import ./helpers/clubs { set_up }
import ./helpers/readings { periods }
import ./helpers/samples { climbing, maya, terms_of, theo }
import ./history
import ./main { play }
import ./planning

test "a parent and a child each answer, and see the other's answer arrive"
    with scenarios, test_tabs {
  play(() => {
    ids = set_up([:maya])
    (laptop, phone) = (signed_in("ann").open_tab("/"), signed_in("maya").open_tab("/"))
    expect laptop.texts(css(".to-do")) == ["1 needs your answer"]
    laptop.click("Say yes to Climbing for Maya")
    wait(5s)
    expect laptop.count(css(".to-do")) == 0
    expect periods(phone) == [
      "Mar 3 to Mar 10 | Age 11 · Parent decides | ann said yes | May take part",
      "Mar 17 to Mar 31 | Age 12 · Both agree | Waiting for Maya | Answer missing",
    ]

    expect phone.is_visible("What's your answer? It counts from Mar 17.")
    phone.click("Say yes to Climbing for Maya")
    wait(5s)
    expect periods(laptop)[1].ends_with("ann and Maya said yes | May take part")
    phone.click("Say no to Climbing for Maya")
    wait(5s)
    expect periods(laptop)[1].ends_with("Maya said no | Blocked")
    expect phone.texts(css("[aria-pressed=true]")) == ["No"]
    expect laptop.texts(css("[aria-pressed=true]")) == ["Yes"]
  })
}

test "a no that follows a mistaken yes counts, even on a slow network" with scenarios, test_tabs {
  play(() => {
    ids = set_up([:maya])
    tab = signed_in("ann").open_tab("/")
    tab.set_network(:late_request(5s))
    tab.click("Say yes to Climbing for Maya")
    tab.set_network(:ok)
    tab.click("Say no to Climbing for Maya")
    wait(45s)
    expect periods(tab)[0].ends_with("ann said no | Blocked")
  })
}

test "a no that waits for a slow yes is still sent if they leave the screen"
    with scenarios, test_tabs {
  play(() => {
    (ids, ann) = (set_up([:maya]), signed_in("ann"))
    (tab, reading_events) = (ann.open_tab("/"), Server.history.of_child(ids.maya))
    tab.set_network(:lost_request(each(4, 6)))
    tab.click("Say yes to Climbing for Maya")
    tab.click("Say no to Climbing for Maya")
    tab.click("Birthdays")
    expect ann.send(reading_events).is_empty()
    wait(45s)
    expect ann.send(reading_events).map(it => it.act) == [:said(:no), :said(:yes)]
  })
}

test "of two quick presses the second stands, and a double click counts once"
    with scenarios, test_tabs {
  play(() => {
    (ids, ann) = (set_up([:maya]), signed_in("ann"))
    (tab, first, second) = (ann.open_tab("/"), each(Choice.all), each(Choice.all))
    tab.set_network(each(:late_request(5s), :lost_request(1), :lost_reply(1)))
    for choice in [first, second] { tab.click("Say {choice.name} to Climbing for Maya") }
    wait(45s)
    expect tab.is_visible("You said {second.name}.")
    expect ann.send(Server.history.of_child(ids.maya)).size == if first == second { 1 } else { 2 }
  })
}

test "neither of two quick presses counts for terms that changed meanwhile"
    with scenarios, test_tabs {
  play(() => {
    (ids, leader, ann) = (set_up([:maya]), signed_in("admin"), signed_in("ann"))
    tab = ann.open_tab("/")
    tab.set_network(:late_request(5s))
    tab.click("Say no to Climbing for Maya")
    tab.click("Say yes to Climbing for Maya")
    moved = Terms { ..climbing(), place: "A cliff" }
    _ = leader.send(Server.planning.update(ids.activity, Edit.of(climbing(), moved)))
    wait(45s)
    expect ann.send(Server.history.of_child(ids.maya)).is_empty()
    expect tab.has_text(css("body"), "this has changed since you saw it")
  })
}

test "the first press after the terms change on an open form is stopped" with scenarios, test_tabs {
  play(() => {
    (ids, leader) = (set_up([:maya]), signed_in("admin"))
    (tab, moved) = (signed_in("ann").open_tab("/"), Terms { ..climbing(), place: "A cliff" })
    _ = leader.send(Server.planning.update(ids.activity, Edit.of(climbing(), moved)))
    wait(5s)
    tab.click("Say yes to Climbing for Maya")
    expect not tab.is_visible("You said yes.")
    wait(5s)
    tab.click("Say yes to Climbing for Maya")
    expect tab.is_visible("You said yes.")
  })
}

test "only those who have a say get the buttons" with scenarios, test_tabs {
  play(() => {
    (ids, _) = (set_up([:theo], terms: terms_of("Hike", "2027-04-10")), listed(climbing()))
    tab = signed_in("ann").open_tab("/")
    expect tab.texts(css(".consent-form h3")) == ["Climbing for Theo", "Hike for Theo"]
    expect tab.is_visible("What's your answer? It counts up to Mar 17.")
    expect tab.is_visible("Theo decides this one alone.") and tab.count(css(".choices")) == 1
    expect signed_in("theo").open_tab("/").texts(css(".to-do")) == ["2 need your answer"]

    office = signed_in("admin").open_tab("/children/{ids.theo}")
    expect office.count(css(".consent-form")) == 2 and office.count(css(".choices")) == 0
  })
}

test "an answer is for one child and one activity" with scenarios, test_tabs {
  play(() => {
    ann = joined("ann")
    _ = (enrolled(ann, maya()), enrolled(ann, theo()))
    _ = (listed(terms_of("Quiz", "2027-03-05")), listed(terms_of("Hike", "2027-03-06")))
    tab = ann.open_tab("/")
    expect tab.texts(css(".child-tile small")) == ["Age 11 · Parent decides", "Age 15 · Both agree"]
    expect tab.has_text(css("main"), "Theo needs an account")
      and not tab.has_text(css("main"), "Maya needs an account")
    tab.click("Say no to Quiz for Theo")
    expect tab.texts(css(".periods .badge"))
      == ["Answer missing", "Blocked", "Answer missing", "Answer missing"]
  })
}

test "nobody is pressed to answer for what's already blocked" with scenarios, test_tabs {
  play(() => {
    ids = set_up([:theo], terms: terms_of("Camp", "2027-03-05", :daily, "2027-03-07"))
    say("theo", ids.theo, :no, "Camp")
    tab = signed_in("ann").open_tab("/")
    expect tab.is_visible("Every day at 6:30 PM, Mar 5 to Mar 7, 2027 · The hall")
    expect tab.count(css(".to-do")) == 0 and tab.count(css(".choices")) == 1
  })
}
