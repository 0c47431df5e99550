import test_tabs { css }
import server/scenarios { checkpoint, wait }
import ./account { signed_in }
import ./helpers/clubs { mixed_answers }
import ./main { play, skip_days }

test "a reminder goes just to those who are awaited, and once a day at most"
    with scenarios, test_tabs {
  play(() => {
    ids = mixed_answers()
    expect signed_in("ann").send(Server.reminders.send(ids.activity)) fails e
      and e.kind is :forbidden
    wait(1m)  // The invitations go out first.
    (tab, since) = (signed_in("admin").open_tab("/activities/{ids.activity}"), checkpoint())
    tab.click("Send reminders")
    expect tab.is_visible("A reminder is on its way to 2 people.")
    tab.click("Send reminders")
    expect tab.has_text(css("body"), "already gone out today")

    wait(1m)
    mailed = ["ann", "bo", "maya", "cy", "theo", "di"].map(
      name => since.outgoing_calls("MAIL {name}@example.com").size
    )
    expect mailed == [0, 0, 1, 0, 0, 1]

    tab.close()
    skip_days(1)
    expect signed_in("admin").send(Server.reminders.send(ids.activity)) == 2
  })
}
