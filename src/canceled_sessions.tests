// A canceled session may be restored, so it can still be answered. Nobody is pressed to, though.
import test_tabs { css }
import server/scenarios
import ./account { signed_in }
import ./main { play }
import ./planning { listed }
import ./samples { terms_of }
import ./siblings { on_march, say_for, set_canceled }

test "a no that's given while a trip is canceled blocks it once it's restored"
    with scenarios, test_tabs {
  play(() => {
    (maya, trip) = (siblings.set_up().maya, listed(terms_of("Trip", "2027-03-10")))
    say_for("ann", maya, :yes, "Trip")
    set_canceled(trip, [10], true)
    tab = signed_in("ann").open_tab("/")
    tab.click("Say no to Trip for Maya")

    // Just the forms for climbing are counted.
    for name in ["ann", "bo"] {
      expect signed_in(name).open_tab("/").texts(css(".to-do")) == ["2 need your answer"]
    }

    expect signed_in("theo").open_tab("/").texts(css(".to-do")) == ["1 needs your answer"]
    set_canceled(trip, [10], false)
    expect on_march(10, maya).status is :blocked
  })
}
