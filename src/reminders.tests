import test_tabs { css }
import server/scenarios { checkpoint, wait }
import ./account { joined, signed_in }
import ./helpers/actions { enrolled, say }
import ./helpers/clubs { mixed_answers, set_up }
import ./helpers/samples { jon }
import ./main { play, skip_days }

test "a reminder goes just to those who are awaited, and once a day at most"
    with scenarios, test_tabs {
  play(() => {
    ids = mixed_answers()
    expect signed_in("ann").send(Server.reminders.send(ids.activity)) fails e
      and e.kind is :forbidden
    wait(1m)  // The invitations go out first.
    (tab, since) = (signed_in("admin").open_tab("/activities/{ids.activity}"), checkpoint())
    tab.click("Send reminders")
    expect tab.is_visible("A reminder is on its way to 2 people.")
    tab.click("Send reminders")
    expect tab.has_text(css("body"), "already gone out today")

    wait(1m)
    mailed = ["ann", "bo", "maya", "cy", "theo", "di"].map(
      name => since.outgoing_calls("MAIL {name}@example.com").size
    )
    expect mailed == [0, 0, 1, 0, 0, 1]

    tab.close()
    skip_days(1)
    expect signed_in("admin").send(Server.reminders.send(ids.activity)) == 2
  })
}

test "a reminder that reaches nobody doesn't use up that day's" with scenarios {
  play(() => {
    (ids, leader) = (set_up([:ivy]), signed_in("admin"))
    say("cy", ids.ivy, :yes)
    reminding = Server.reminders.send(ids.activity)
    expect leader.send(reminding) == 0
    _ = enrolled(joined("di"), jon())
    expect leader.send(reminding) == 1
    expect leader.send(reminding) fails e and e.message.contains("already gone out today")
  })
}
