import test_tabs { css }
import server/scenarios { wait }
import ./account { signed_in }
import ./answers { answering, household, say }
import ./family { unlinking }
import ./main { play }
import ./planning { listed }
import ./samples { climbing, maya }

test "the record keeps every change of mind, even from an unlinked account"
    with scenarios, test_tabs {
  play(() => {
    (home, _, leader) = (household(maya()), listed(climbing()), signed_in("admin"))
    for _ in 0..4 {
      say(home.ann, :no)
      say(home.ann, :yes)
    }

    say(home.bo, :no)
    leader.send(unlinking(home.child_id, "bo"))
    tab = leader.open_tab("/children/{home.child_id}")
    tab.click("Show all 9")
    expect tab.count(css(".history li")) == 9
    expect tab.texts(css(".history .status, .history .badge"))[..4] == [
      "bo said no to Climbing",
      "Account unlinked",
      "ann said yes to Climbing",
      "ann said no to Climbing",
    ]
  })
}

test "an answer is recorded once, whatever the network does" with scenarios, test_tabs {
  play(() => {
    (home, _) = (household(maya()), listed(climbing()))
    tab = home.ann.open_tab("/")
    tab.set_network(each(:lost_request(1), :lost_reply(1), :repeat(5s)))
    tab.click("Say no to Climbing for Maya")
    wait(45s)
    expect tab.is_visible("You said no.")
    expect home.ann.send(Server.history.of_child(home.child_id)).size == 1
  })
}

test "a no is kept, and only once, even if the server crashes or its disk fails" with scenarios {
  play(() => {
    (home, _) = (household(maya()), listed(climbing()))
    (same_call, no) = (home.ann.with_header("idempotency-key", "k1"), answering(home.ann, :no))
    _ = simulate(() => same_call.post_call(no))
    same_call.send(no)
    expect home.bo.send(Server.history.of_child(home.child_id)).map(it => it.choice) == [:no]
  })
}
