// A leader changes the number of places.
import calls { Edit }
import tasks
import test_tabs { css }
import server/scenarios
import ../share/queue { Places }
import ./account { signed_in }
import ./helpers/actions { answering, say, set_canceled, set_places }
import ./helpers/clubs { full_club, ivy_before_jon, set_up }
import ./helpers/readings { line_on_march }
import ./main { play, skip_days }
import ./planning

fn refusal(lowest: Int) -> Text {
  "That would take a place from a child. The lowest that you can set is {lowest}."
}

test "a new limit applies from today, and takes no place even in a canceled session"
    with scenarios {
  play(() => {
    ids = ivy_before_jon()
    skip_days(3)
    set_places(ids.activity, 2)
    expect [3, 10].map(line_on_march) == ["Ivy, 1: Jon", "Ivy, Jon"]
    set_canceled(ids.activity, [10, 17, 24, 31], true)
    expect set_places(ids.activity, 1) fails e and e.message == refusal(2)
    say("cy", ids.ivy, :no)
    expect set_places(ids.activity, 1) succeeds
  })
}

test "the lowest limit counts those who have a place, and not the reserves" with scenarios {
  play(() => {
    ids = full_club()
    expect set_places(ids.activity, 1) fails e and e.message == refusal(2)
    set_places(ids.activity, 3)
    expect [3, 17].map(line_on_march) == ["Ivy, Jon, Maya, 1: Theo", "Ivy, Jon, Theo, 1: Maya"]
  })
}

test "a first limit has to fit the fullest session that's today or later" with scenarios {
  play(() => {
    ids = set_up()
    say("cy", ids.ivy, :yes)
    say("ann", ids.maya, :yes)
    skip_days(9)
    expect set_places(ids.activity, 1) fails e and e.message == refusal(2)
    skip_days(1)
    set_places(ids.activity, 1)
    say("maya", ids.maya, :yes)
    expect [10, 17].map(line_on_march) == ["Ivy, Maya", "Ivy, 1: Maya"]
  })
}

test "removing the limit lets every reserve in, except on past days" with scenarios {
  play(() => {
    ids = ivy_before_jon()
    skip_days(9)
    set_places(ids.activity, none)
    expect [3, 10].map(line_on_march) == ["Ivy, 1: Jon", "Ivy, Jon"]
    expect set_places(ids.activity, 1) fails e and e.message == refusal(2)
  })
}

test "a notice or a cancellation leaves the limit as it is" with scenarios {
  play(() => {
    ids = ivy_before_jon()
    _ = signed_in("admin")
      .send(Server.planning.set_notice(ids.activity, Edit.of("", "Bring socks.")))
    set_canceled(ids.activity, [3], true)
    expect line_on_march(10) == "Ivy, 1: Jon"
  })
}

test "if a yes races a lower limit, nobody loses a place" with scenarios {
  play(() => {
    ids = set_up(places: 2)
    say("di", ids.jon, :yes)
    (cy, leader) = (signed_in("cy"), signed_in("admin"))
    yes = answering("cy", ids.ivy, :yes)
    lowering = Server.planning.set_places(ids.activity, Edit<Places?>.of(2, 1))
    simulate(only: [], () => {
      replies =
        tasks.map_index(2, i => if i == 0 { cy.post_call(yes) } else { leader.post_call(lowering) })
      expect replies[0].status() == 200
      expect line_on_march(3) == if replies[1].status() == 200 { "Jon, 1: Ivy" } else { "Ivy, Jon" }
    })
  })
}

// ## Through the page

test "a leader lists an activity with a limit" with scenarios, test_tabs {
  play(() => {
    tab = signed_in("admin").open_tab("/activities/new")
    tab.type("Title", "Trip")
    tab.type("Place", "The coast")
    tab.type("Date", "2027-03-10")
    tab.type("Starts at", "18:30")
    tab.type("Places in each session", "500")
    tab.click("Add activity")
    expect tab.is_visible("Wednesday, Mar 10, 2027 at 6:30 PM · The coast · 500 places")
  })
}

test "a leader changes the limit, is told the lowest, and removes it" with scenarios, test_tabs {
  play(() => {
    ids = full_club()
    skip_days(3)
    tab = signed_in("admin").open_tab("/activities/{ids.activity}")
    tab.click("Manage")
    tab.click("Set the places")
    for (typed, shown) in [
      ("0", "Choose a number of places from 1 to 500."),
      ("1", refusal(2)),
      ("501", "Choose a number of places from 1 to 500."),
    ] {
      tab.type("Places in each session", typed)
      tab.click("Save")
      expect tab.is_visible(shown)
    }

    tab.type("Places in each session", "3")
    tab.click("Save")
    expect tab.texts(css(".tally .status"))[..4]
      == ["2 may take part", "2 on reserve", "3 may take part", "1 on reserve"]

    tab.click("Manage")
    tab.click("Set the places")
    tab.type("Places in each session", "")
    tab.click("Save")
    expect tab.texts(css(".tally .status"))[..3]
      == ["2 may take part", "2 on reserve", "4 may take part"]
    tab.visit("/calendar?date=2027-03-03")
    expect tab.is_visible("6:30 PM · The hall · 2 places")
  })
}
