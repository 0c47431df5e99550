// A canceled session may be restored, so it can still be answered. Nobody is pressed to, though.
import test_tabs { css }
import server/scenarios
import ./account { signed_in }
import ./birthdays
import ./helpers/actions { listed, say, set_canceled }
import ./helpers/clubs { set_up }
import ./helpers/readings { on_march }
import ./helpers/samples { terms_of }
import ./main { play }
import ./reminders

test "a no that's given while a trip is canceled blocks it once it's restored"
    with scenarios, test_tabs {
  play(() => {
    (maya, trip) = (set_up([:maya, :theo]).maya, listed(terms_of("Trip", "2027-03-10")))
    say("ann", maya, :yes, "Trip")
    set_canceled(trip, [10], true)
    tab = signed_in("ann").open_tab("/")
    tab.click("Say no to Trip for Maya")

    // Just the forms for climbing are counted.
    for name in ["ann", "bo"] {
      expect signed_in(name).open_tab("/").texts(css(".to-do")) == ["2 need your answer"]
    }

    expect signed_in("theo").open_tab("/").texts(css(".to-do")) == ["1 needs your answer"]
    set_canceled(trip, [10], false)
    expect on_march(10, maya).status is :blocked
  })
}

test "a form whose sessions are all canceled is marked, and comes after the others"
    with scenarios, test_tabs {
  play(() => {
    (ids, _) = (set_up([:maya, :theo]), listed(terms_of("Trip", "2027-03-10")))
    set_canceled(ids.activity, [3, 10, 17, 24, 31], true)
    tab = signed_in("ann").open_tab("/")
    expect tab.texts(css(".consent-form h3, .consent-form header .badge")).join(", ")
      == "Trip for Maya, Trip for Theo, Climbing for Maya, Canceled, Climbing for Theo, Canceled"
    expect tab.count(css(".choices")) == 4 and tab.count(css(".periods")) == 2
  })
}

test "a parent can answer when just the sessions that they have a say in are canceled"
    with scenarios, test_tabs {
  play(() => {
    ids = set_up([:maya, :theo])
    set_canceled(ids.activity, [3, 10, 17], true)
    tab = signed_in("ann").open_tab("/children/{ids.theo}")
    expect tab.texts(css(".consent-form h3")) == ["Climbing for Theo"]
      and tab.count(css(".to-do")) == 0
    tab.click("Say no to Climbing for Theo")
    expect tab.is_visible("You said no. It counts if a canceled session is restored.")
  })
}

test "canceled sessions cause no reminder, and no warning of a birthday" with scenarios {
  play(() => {
    (ids, leader) = (set_up([:maya, :theo]), signed_in("admin"))
    say("ann", ids.maya, :yes)
    set_canceled(ids.activity, [3, 10, 17, 24, 31], true)
    expect leader.send(Server.reminders.send(ids.activity)) == 0
    expect leader.send(Server.birthdays.coming()).map(it => it.effects.size) == [0, 0]
  })
}
