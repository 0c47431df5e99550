// A yes ends when its giver can no longer take it back.
import calls { Seen }
import tasks
import test_tabs { css }
import time
import server/scenarios
import ./account { joined, signed_in }
import ./answers
import ./children
import ./helpers/actions {
  answering, link_parent, mark_as_left, registered, say, set_disabled, take_back, unlinking,
}
import ./helpers/clubs { Ids, set_up }
import ./helpers/readings { entries_on_march, form_of, on_march }
import ./helpers/samples
import ./history
import ./main { play, skip_days }
import ./people { id_of }
import ./reminders

test "a disabled parent's yes ends that day, and enabling them doesn't revive it" with scenarios {
  play(() => {
    maya = set_up([:maya, :theo]).maya
    say("ann", maya, :yes)
    skip_days(3)
    for is_disabled in [true, false] {
      set_disabled("ann", is_disabled)
      expect on_march(3, maya).status is :allowed
      expect on_march(10, maya).status is :waiting and on_march(10, maya).missing == [:parent]
    }

    expect form_of("ann", maya).question is some(question) and question.my_choice is none
    events = signed_in("ann").send(Server.history.of_child(maya))
    expect events.map(it => (it.name, it.act, "{time.date(it.at)}"))
      == [("ann", :said(:yes), "2027-03-01")]
  })
}

test "a child who returns needs a new yes, and is still blocked by an old no" with scenarios {
  play(() => {
    Ids { maya, theo, .. } = set_up([:maya, :theo])
    say("ann", maya, :yes)
    say("ann", theo, :no)
    skip_days(1)
    for id in [maya, theo] { mark_as_left(id) }
    skip_days(2)
    for id in [maya, theo] { take_back(id) }
    expect entries_on_march(3).is_empty()
    expect on_march(10, maya).status is :waiting and on_march(10, maya).missing == [:parent]
    expect on_march(10, theo).status is :blocked
    say("ann", maya, :yes)
    expect on_march(10, maya).status is :allowed
  })
}

test "linking a parent again doesn't revive their yes, and a sibling keeps theirs" with scenarios {
  play(() => {
    Ids { maya, theo, .. } = set_up([:maya, :theo])
    for id in [maya, theo] { say("bo", id, :yes) }
    signed_in("admin").send(unlinking(maya, "bo"))
    link_parent(maya, "bo")
    expect on_march(3, maya).missing == [:parent] and on_march(3, theo).missing == [:young_person]
  })
}

test "the form asks again and says why, until there's a new answer" with scenarios, test_tabs {
  play(() => {
    maya = set_up([:maya, :theo]).maya
    say("ann", maya, :yes)
    why = each("your account was disabled", "your account was unlinked", "Maya left the club")
    if why.ends_with("disabled") {
      for is_disabled in [true, false] { set_disabled("ann", is_disabled) }
    } else if why.ends_with("unlinked") {
      signed_in("admin").send(unlinking(maya, "ann"))
      link_parent(maya, "ann")
    }

    // The reason is whatever ended it first.
    mark_as_left(maya)
    take_back(maya)
    tab = signed_in("ann").open_tab("/children/{maya}")
    expect tab.texts(css(".consent-form footer p"))
      == ["What's your answer? Your earlier yes ended when {why}."]
    expect tab.count(css("[aria-pressed=true]")) == 0 and tab.is_visible("1 needs your answer")
    expect tab.texts(css(".history .status")) == ["ann said yes to Climbing"]
    expect form_of("bo", maya).ended_by is none
    tab.click("Say yes to Climbing for Maya")
    expect tab.texts(css(".consent-form footer p")) == ["You said yes."]
  })
}

test "disabling a parent ends their yes for each child, and nobody else's" with scenarios {
  play(() => {
    Ids { maya, theo, activity, .. } = set_up([:maya, :theo])
    for (name, id) in [("ann", maya), ("ann", theo), ("maya", maya), ("theo", theo)] {
      say(name, id, :yes)
    }

    set_disabled("ann", true)
    expect entries_on_march(17).map(it => it.standing.missing) == [[:parent], [:parent]]
    expect signed_in("admin").send(Server.reminders.send(activity)) == 1
  })
}

test "enabling someone who is enabled, or admitting a member, ends nothing" with scenarios {
  play(() => {
    maya = set_up([:maya, :theo]).maya
    say("ann", maya, :yes)
    set_disabled("ann", false)
    take_back(maya)
    expect on_march(3, maya).status is :allowed
  })
}

test "a disabled parent's pending registration can still be removed" with scenarios {
  play(() => {
    pending = registered(joined("ann"), samples.maya())
    set_disabled("ann", true)
    expect signed_in("admin").send(Server.children.remove(Seen.of(pending))) succeeds
  })
}

test "a yes that races its account's disabling never counts" with scenarios {
  play(() => {
    maya = set_up([:maya, :theo]).maya
    (ann, leader) = (signed_in("ann"), signed_in("admin"))
    (yes, disabling) =
      (answering("ann", maya, :yes), Server.people.set_disabled(id_of(leader, "ann"), true))
    simulate(only: [], () => {
      replies = tasks.map_index(2, i => if i == 0 {
        ann.post_call(yes)
      } else {
        leader.post_call(disabling)
      })

      expect replies[1].status() == 200
      expect leader.send(Server.answers.of_child(maya))[0].sessions[0].status is :waiting
    })
  })
}
