// A yes ends when its giver can no longer take it back.
import time
import server/scenarios
import ./account { signed_in }
import ./family { unlinking }
import ./history
import ./main { play, skip_days }
import ./siblings {
  entries_on_march, form_of, link_parent, mark_as_left, on_march, say_for, set_disabled, take_back,
}

test "a disabled parent's yes ends that day, and enabling them doesn't revive it" with scenarios {
  play(() => {
    maya = siblings.set_up().maya
    say_for("ann", maya, :yes)
    skip_days(3)
    for is_disabled in [true, false] {
      set_disabled("ann", is_disabled)
      expect on_march(3, maya).status is :allowed
      expect on_march(10, maya).status is :waiting and on_march(10, maya).missing == [:parent]
    }

    expect form_of("ann", maya).question is some(question) and question.my_choice is none
    record = signed_in("ann").send(Server.history.of_child(maya))
    expect record.map(it => "{it.name} {it.choice.name} {time.date(it.at)}")
      == ["ann yes 2027-03-01"]
  })
}

test "a child who returns needs a new yes, and is still blocked by an old no" with scenarios {
  play(() => {
    siblings.Ids { maya, theo, .. } = siblings.set_up()
    say_for("ann", maya, :yes)
    say_for("ann", theo, :no)
    skip_days(1)
    for id in [maya, theo] { mark_as_left(id) }
    skip_days(2)
    for id in [maya, theo] { take_back(id) }
    expect entries_on_march(3).is_empty()
    expect on_march(10, maya).status is :waiting and on_march(10, maya).missing == [:parent]
    expect on_march(10, theo).status is :blocked
    say_for("ann", maya, :yes)
    expect on_march(10, maya).status is :allowed
  })
}

test "linking a parent again doesn't revive their yes, and a sibling keeps theirs" with scenarios {
  play(() => {
    siblings.Ids { maya, theo, .. } = siblings.set_up()
    for id in [maya, theo] { say_for("bo", id, :yes) }
    signed_in("admin").send(unlinking(maya, "bo"))
    link_parent(maya, "bo")
    expect on_march(3, maya).missing == [:parent] and on_march(3, theo).missing == [:young_person]
  })
}
