// Skipping a session, as a family does it on the page.
import test_tabs { BrowserTab, css }
import server/scenarios { wait }
import ./account { signed_in }
import ./helpers/actions { say, set_canceled, skip }
import ./helpers/clubs { Ids, ivy_before_jon, set_up }
import ./helpers/readings { line_on_march, on_march, periods }
import ./helpers/samples { terms_of }
import ./history
import ./main { play }

fn skipped(tab: BrowserTab) -> Text {
  tab.texts(css(".skipped b, .skipped small, .skipped .badge")).join(" | ")
}

fn choose(tab: BrowserTab, child_name: Str, day: Int) {
  tab.click("Skip a session of Climbing for {child_name}")
  tab.type(css("dialog select"), "Wednesday, March {day}, 2027")
}

fn warnings(tab: BrowserTab) -> List<Text> { tab.texts(css("dialog .warning")) }

test "a parent skips a date from the form, and undoes that" with scenarios, test_tabs {
  play(() => {
    ids = set_up()
    tab = signed_in("cy").open_tab("/")
    tab.click("Say yes to Climbing for Ivy")
    choose(tab, "Ivy", 10)
    expect warnings(tab).is_empty()
    tab.click("Skip Mar 10")
    expect tab.count(css("dialog")) == 0 and tab.is_visible("Mar 10, 2027 is skipped for Ivy.")
    expect periods(tab)
      == ["Mar 3 to Mar 31 | Except Mar 10 | Age 9 · Parent decides | cy said yes | May take part"]
    expect skipped(tab) == "Mar 10 | Skipped by cy | Not coming"

    tab.click("Say no to Climbing for Ivy")
    expect periods(tab) == ["Mar 3 to Mar 31 | Age 9 · Parent decides | cy said no | Blocked"]
    expect skipped(tab) == "Mar 10 | Skipped by cy | Blocked"
    tab.click("Say yes to Climbing for Ivy")
    tab.click("Undo the skip of Climbing on Mar 10, 2027 for Ivy")
    expect periods(tab)
      == ["Mar 3 to Mar 31 | Age 9 · Parent decides | cy said yes | May take part"]
    expect skipped(tab) == ""
    expect on_march(10, ids.ivy).may_take_part()
  })
}

// Once a press has been awaited, the page fades a control that has `aria-busy`, even if it's
// "false". An idle data table has that too, but isn't faded.
fn faded(tab: BrowserTab) -> List<Text> {
  tab.texts(css("[aria-busy]:not(table[aria-busy=false]), .choices :disabled"))
}

test "Yes and No don't look disabled after a skip or an undo" with scenarios, test_tabs {
  play(() => {
    _ = set_up()
    tab = signed_in("cy").open_tab("/")
    tab.set_network(:late_request(5s))
    tab.click("Say yes to Climbing for Ivy")
    expect faded(tab).has("Yes")
    tab.set_network(:ok)
    wait(1m)

    choose(tab, "Ivy", 10)
    for press in ["Skip Mar 10", "Undo the skip of Climbing on Mar 10, 2027 for Ivy"] {
      tab.click(press)
      wait(1m)
      expect faded(tab) == []
    }
  })
}

test "the form warns before a place or a reserve number is given up" with scenarios, test_tabs {
  play(() => {
    _ = ivy_before_jon()
    (name, child_name, loss) = each(("cy", "Ivy", "place"), ("di", "Jon", "reserve number"))
    tab = signed_in(name).open_tab("/")
    choose(tab, child_name, 10)
    expect warnings(tab) == [
      "{child_name} would give up their {loss} on Mar 10. If you undo the skip, they join the back of the queue.",
    ]
    tab.click("Cancel")
    expect line_on_march(10) == "Ivy, 1: Jon"

    choose(tab, child_name, 10)
    tab.click("Skip Mar 10")
    expect skipped(tab) == "Mar 10 | Skipped by {name} · Full | Not coming"
    tab.click("Undo the skip of Climbing on Mar 10, 2027 for {child_name}")
    expect periods(tab)
      == if name == "di" {
        ["Mar 3 to Mar 31 | Age 10 · Parent decides | di said yes | Reserve 1"]
      } else {
        [
          "Mar 3 | Age 9 · Parent decides | cy said yes | May take part",
          "Mar 10 | Age 9 · Parent decides | cy said yes | Reserve 1",
          "Mar 17 to Mar 31 | Age 9 · Parent decides | cy said yes | May take part",
        ]
      }
  })
}

test "the first press after a warning appears is stopped" with scenarios, test_tabs {
  play(() => {
    ids = set_up(places: 1)
    tab = signed_in("bo").open_tab("/")
    choose(tab, "Maya", 10)
    expect warnings(tab).is_empty()
    say("ann", ids.maya, :yes)
    wait(5s)
    tab.click("Skip Mar 10")
    expect warnings(tab).size == 1 and line_on_march(10) == "Maya"
    wait(5s)
    tab.click("Skip Mar 10")
    expect line_on_march(10) == ""
  })
}

test "a skip is made once, whatever the network does" with scenarios, test_tabs {
  play(() => {
    ids = set_up()
    tab = signed_in("cy").open_tab("/")
    choose(tab, "Ivy", 10)
    tab.set_network(each(:lost_request(1), :lost_reply(1), :repeat(5s)))
    tab.double_click("Skip Mar 10")
    wait(45s)
    expect skipped(tab) == "Mar 10 | Skipped by cy | Not coming" and tab.count(css("dialog")) == 0
    expect signed_in("cy").send(Server.history.of_child(ids.ivy)).size == 1
  })
}

test "skipped sessions aren't counted as answers to give" with scenarios, test_tabs {
  play(() => {
    ids = set_up()
    for day in [3, 10, 17, 24] { skip("di", ids.jon, day) }
    tab = signed_in("di").open_tab("/")
    expect tab.texts(css(".to-do")) == ["1 needs your answer"]
    choose(tab, "Jon", 31)
    tab.click("Skip Mar 31")
    expect tab.count(css(".to-do, .periods, .skip-button")) == 0
    tab.click("Undo the skip of Climbing on Mar 10, 2027 for Jon")
    expect periods(tab) == ["Mar 10 | Age 10 · Parent decides | Waiting for di | Answer missing"]
    expect tab.texts(css(".to-do")) == ["1 needs your answer"]
  })
}

test "the family sees who skipped, and only those with a say get the buttons"
    with scenarios, test_tabs {
  play(() => {
    ids = set_up(places: 2)
    for day in [10, 24] { skip("theo", ids.theo, day) }
    set_canceled(ids.activity, [10], true)
    for (name, undos, skips) in [("theo", 2, 3), ("ann", 0, 3), ("admin", 0, 0)] {
      tab = signed_in(name).open_tab("/children/{ids.theo}")
      expect skipped(tab)
        == "Mar 10 | Skipped by Theo · Canceled · 2 places left | Not coming | Mar 24 | Skipped by Theo · 2 places left | Not coming"
      expect tab.texts(css(".if-restored")) == ["If restored: Mar 10, Not coming"]
      expect tab.count(css(".skipped button")) == undos
      if tab.count(css(".skip-button")) > 0 { tab.click(css(".skip-button")) }
      expect tab.count(css("option")) == skips
    }
  })
}

test "a form names everyone who has skipped, and offers each an undo of their own alone"
    with scenarios, test_tabs {
  play(() => {
    ids = set_up()
    skip("ann", ids.maya, 24)
    tab = signed_in("maya").open_tab("/")
    expect tab.count(css(".skipped button")) == 0
    choose(tab, "Maya", 24)
    tab.click("Skip Mar 24")
    expect skipped(tab) == "Mar 24 | Skipped by ann and Maya | Not coming"
    expect signed_in("admin")
      .open_tab("/calendar?date=2027-03-24")
      .is_visible("Skipped by ann and Maya")
    tab.click("Undo the skip of Climbing on Mar 24, 2027 for Maya")
    expect skipped(tab) == "Mar 24 | Skipped by ann | Not coming"
    expect tab.count(css(".skipped button")) == 0
  })
}

test "if the chosen date is skipped on another screen, another has to be chosen"
    with scenarios, test_tabs {
  play(() => {
    ids = set_up()
    tab = signed_in("ann").open_tab("/")
    choose(tab, "Maya", 10)
    skip("ann", ids.maya, 10)
    wait(5s)
    expect tab.value("Session") == "" and tab.texts(css("dialog button")) == ["Cancel"]
    tab.type("Session", "Wednesday, March 3, 2027")
    tab.click("Skip Mar 3")
    expect skipped(tab)
      == "Mar 3 | Skipped by ann | Not coming | Mar 10 | Skipped by ann | Not coming"
  })
}

test "if someone else skips the chosen date first, it's skipped too at the second press"
    with scenarios, test_tabs {
  play(() => {
    ids = set_up()
    tab = signed_in("ann").open_tab("/")
    choose(tab, "Maya", 10)
    skip("bo", ids.maya, 10)
    for names in ["bo", "bo and ann"] {
      wait(5s)
      tab.click("Skip Mar 10")
      expect on_march(10, ids.maya).skipped_by == names
    }
  })
}

test "a double click on Undo doesn't undo the skip that moves up under it"
    with scenarios, test_tabs {
  play(() => {
    ids = set_up()
    for day in [3, 10] { skip("cy", ids.ivy, day) }
    tab = signed_in("cy").open_tab("/")
    tab.double_click("Undo the skip of Climbing on Mar 3, 2027 for Ivy")
    wait(5s)
    expect skipped(tab) == "Mar 10 | Skipped by cy | Not coming"
  })
}

// Climbing runs daily for a year, with one place. Ivy has it, but skips every other day of March.
// Maya is the reserve, and turns 12 on March 17.
fn patchy_year() -> Ids {
  ids = set_up(terms: terms_of("Climbing", "2027-03-03", :daily, "2028-03-02"), places: 1)
  say("cy", ids.ivy, :yes)
  say("ann", ids.maya, :yes)
  for day in 4..=30 by 2 { skip("cy", ids.ivy, day) }
  ids
}

fn fits_a_phone(tab: BrowserTab) -> Bool {
  tab.resize(390, 844)
  tab.bounding_box(css(".consent-form")).height < 844.0
    and not tab.overflows_horizontally(css(".consent-form"))
}

test "a long series with many skips fits a phone, and prints in full" with scenarios, test_tabs {
  set_time_limit(2m)
  play(() => {
    _ = patchy_year()
    tab = signed_in("cy").open_tab("/")
    expect fits_a_phone(tab)
    expect periods(tab) == [
      "Mar 3 to Mar 2 | Except 14 skipped dates | Age 9 · Parent decides | cy said yes | May take part",
    ]
    expect tab.texts(css(".skipped b")) == ["Mar 4", "Mar 6", "Mar 8", "Mar 10", "Mar 12"]

    tab.set_printing(true)
    expect tab.texts(css(".skipped .badge")) == List.filled(14, Text("Not coming"))
    expect tab.texts(css(".skipped small")).last() == "Skipped by cy · 1 place left"
    tab.set_printing(false)
    tab.click("Show 9 more skips")
    tab.click("Undo the skip of Climbing on Mar 30, 2027 for Ivy")
    expect tab.texts(css(".skipped li")).size == 13
  })
}

test "a form stays short when another family's skips change its child's spot"
    with scenarios, test_tabs {
  set_time_limit(2m)
  play(() => {
    ids = patchy_year()
    tab = signed_in("ann").open_tab("/children/{ids.maya}")
    expect tab.texts(css(".periods b")) == ["Mar 3", "Mar 4", "Mar 5", "Mar 6", "Mar 7", "Mar 17"]
    tab.click("Show 23 more rows")
    expect tab.texts(css(".periods li")).size == 29
    tab.click("Show fewer rows")
    expect tab.texts(css(".periods li")).size == 6
  })
}

test "nothing on any screen stays faded, whatever has been pressed" with scenarios, test_tabs {
  set_time_limit(5m)
  play(() => {
    ids = ivy_before_jon()
    skip("ann", ids.maya, 10)
    person = each("ann", "admin")
    for address in [
      "/",
      "/calendar?date=2027-03-10",
      "/activities/{ids.activity}",
      "/birthdays",
      "/children",
      "/children/{ids.maya}",
      "/club",
      "/account",
    ] {
      tab = signed_in(person).open_tab(address)
      for steps in [0, 10] {
        tab.run_random_steps(steps)
        wait(1m)
        expect faded(tab) == []
      }

      tab.close()
    }
  })
}
