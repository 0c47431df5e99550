// A day that has ended keeps its registers, whatever happens to a child's record afterward.
import calls { Edit }
import server/scenarios { wait }
import ../share/child { Details }
import ./account { joined, signed_in }
import ./children
import ./helpers/actions {
  correct_birth_date, enrolled, link_parent, linked, listed, mark_as_left, say, set_time_zone,
  take_back, unlinking,
}
import ./helpers/clubs { set_up }
import ./helpers/readings { entries_on_march, on_march }
import ./helpers/samples { day, terms_of }
import ./main { play, skip_days }

test "unlinking a parent, and linking them again, apply from that day" with scenarios {
  play(() => {
    theo = set_up([:maya, :theo]).theo
    for name in ["ann", "theo"] { say(name, theo, :yes) }
    say("bo", theo, :no)
    skip_days(3)
    signed_in("admin").send(unlinking(theo, "bo"))
    expect on_march(3, theo).status is :blocked and on_march(3, theo).reason == "bo said no"
    expect on_march(10, theo).status is :allowed

    skip_days(7)
    link_parent(theo, "bo")
    expect [3, 10, 17].map(it => on_march(it, theo).status) == [:blocked, :allowed, :blocked]
  })
}

test "a corrected birth date applies from that day" with scenarios {
  play(() => {
    maya = set_up([:maya, :theo]).maya
    say("ann", maya, :yes)
    skip_days(3)
    correct_birth_date(maya, day("2014-03-17"))
    (past, coming) = (on_march(3, maya), on_march(10, maya))
    expect past.age == 11 and past.status is :allowed
    expect coming.age == 12 and coming.status is :waiting and coming.reason == "Waiting for Maya"
  })
}

test "a child who is taken back stays off the days that they were out" with scenarios {
  play(() => {
    ids = set_up([:maya, :theo])
    skip_days(1)
    for id in [ids.maya, ids.theo] { mark_as_left(id) }
    skip_days(2)
    for id in [ids.maya, ids.theo] { take_back(id) }
    expect entries_on_march(3).is_empty() and entries_on_march(10).size == 2
  })
}

test "a past day follows a corrected name" with scenarios {
  play(() => {
    theo = set_up([:maya, :theo]).theo
    say("theo", theo, :no)
    skip_days(3)
    change = Edit.of(samples.theo(), Details { name: "Teo", born: day("2019-03-24") })
    _ = signed_in("admin").send(Server.children.correct(theo, change))
    expect entries_on_march(3)[1].name == "Teo" and on_march(3, theo).reason == "Teo said no"
  })
}

test "a day keeps a parent who was linked before a new club's zone put the date back"
    with scenarios {
  play(() => {
    id = enrolled(joined("ann"), samples.maya())
    skip_days(1)
    _ = linked(signed_in("ann"), id, :parent, "bo")
    set_time_zone(signed_in("admin"), "Pacific/Honolulu")
    _ = listed(terms_of("Quiz", "2027-03-01"))
    say("bo", id, :no, "Quiz")
    wait(2h)
    expect on_march(1, id).reason == "bo said no"
  })
}

test "a new time zone can't reopen a day, or end one early" with scenarios {
  play(() => {
    maya = set_up([:maya, :theo]).maya
    say("ann", maya, :no)
    skip_days(3)
    leader = signed_in("admin")
    expect set_time_zone(leader, "Pacific/Honolulu") fails e and e.message.contains("another hour")
    wait(2h)
    expect set_time_zone(leader, "Pacific/Kiritimati") fails e
      and e.message.contains("another hour")
    set_time_zone(leader, "Pacific/Honolulu")
    say("ann", maya, :yes)
    expect on_march(3, maya).status is :blocked and on_march(10, maya).status is :allowed
  })
}
