import test_tabs { css }
import server/scenarios { wait }
import ./account { joined, signed_in }
import ./helpers/actions {
  made_leader, mark_as_left, say, set_ages, set_canceled, set_time_zone, skip,
}
import ./helpers/clubs { set_up }
import ./helpers/readings { form_of, month_of, on_march }
import ./helpers/samples { day }
import ./main { play, skip_days }

test "a leader sets the two ages, in order, and everyone sees them" with scenarios, test_tabs {
  play(() => {
    home = joined("ann").open_tab("/")
    expect home.texts(css(".stage-path small")) == ["Under 12", "Ages 12 to 15", "16 and over"]

    tab = signed_in("admin").open_tab("/club")
    tab.type("A child must also agree from age", "17")
    tab.click("Save")
    expect tab.has_text(css("form"), "can't be below the age for also agreeing")
    tab.type("A young person decides alone from age", "18")
    tab.click("Save")
    wait(5s)
    expect home.texts(css(".stage-path small")) == ["Under 17", "Age 17", "18 and over"]
  })
}

test "today's date follows the club's time zone, which has to be a real one" with scenarios {
  play(() => {
    leader = signed_in("admin")
    set_time_zone(leader, "Pacific/Honolulu")
    expect leader.send(Server.account.me()).today == day("2027-02-28")
    expect set_time_zone(leader, "Narnia") fails e
      and e.message == "Choose a time zone from the list."
  })
}

test "a new club can set its ages along with a zone that puts the date back" with scenarios {
  play(() => {
    leader = signed_in("admin")
    set_ages(leader, 10, 14, zone: "Pacific/Honolulu")
    expect leader.send(Server.account.me()).ages == Ages { agree: 10, alone: 14 }
  })
}

test "one leader's settings don't overwrite another's unseen" with scenarios {
  play(() => {
    leader = signed_in("admin")
    seen = leader.send(Server.club.settings())
    set_ages(leader, 10, 14)
    renaming = Edit.of(seen, Settings { ..seen, name: "Otters" })
    expect leader.send(Server.club.update(renaming)) fails e and e.code == "changed_elsewhere"
  })
}

test "a leader can't overrule her own child's no by changing the ages" with scenarios {
  play(() => {
    (theo, ann) = (set_up([:maya, :theo]).theo, made_leader("ann"))
    say("ann", theo, :yes)
    say("theo", theo, :no)
    expect set_ages(ann, 16, 18) fails e and e.message.contains("leader from outside the family")
    set_ages(ann, 13, 16)
    expect on_march(3, theo).status is :blocked
    set_ages(signed_in("admin"), 16, 18)
    expect on_march(3, theo).status is :allowed and on_march(24, theo).status is :blocked
  })
}

test "a leader's ages are refused exactly if they'd lift a coming block or skip in their family"
    with scenarios {
  set_time_limit(5m)
  play(() => {
    (ids, objector) = (set_up([:maya, :theo]), each("bo", "theo"))
    if each(true, false) {
      say(objector, ids.theo, :no)
    } else {
      for plan in form_of(objector, ids.theo).plans { skip(objector, ids.theo, plan.day.day) }
    }

    match each("on the day", "canceled", "left", "the day after") {
      "on the day" => skip_days(16)
      "canceled" => set_canceled(ids.activity, [3, 10, 17, 24, 31], true)
      "left" => mark_as_left(ids.theo)
      else => skip_days(17)
    }

    // Theo is 15 at the sessions up to March 17, and 16 at the rest.
    (leader, (agree, alone)) =
      (made_leader(each("ann", "theo")), each((15, 15), (16, 16), (17, 17)))
    has_session_at_15 = leader.send(Server.account.me()).today <= day("2027-03-17")
    unblocks = if objector == "bo" {
      has_session_at_15 and alone == 15
    } else {
      agree == 17 or (has_session_at_15 and agree == 16)
    }

    if unblocks {
      expect set_ages(leader, agree, alone) fails e and e.kind is :forbidden
    } else {
      expect set_ages(leader, agree, alone) succeeds
    }
  })
}

test "a leader's ages are refused for a block, and then for a skip, until neither is lifted"
    with scenarios {
  play(() => {
    (theo, ann) = (set_up([:maya, :theo]).theo, made_leader("ann"))
    say("bo", theo, :no)
    skip("bo", theo, 10)
    expect set_ages(ann, 12, 15) fails e and e.message.contains("would lift a block")
    say("bo", theo, :yes)
    expect set_ages(ann, 12, 15) fails e and e.message.contains("would lift a skip")
    skip("theo", theo, 10)
    set_ages(ann, 12, 15)
    expect month_of(theo) == "waiting, not coming (Theo), waiting, waiting, waiting"
  })
}

test "the page says why a change of the ages or the time zone is refused"
    with scenarios, test_tabs {
  play(() => {
    say("theo", set_up([:maya, :theo]).theo, :no)
    tab = made_leader("ann").open_tab("/club")
    tab.type("A child must also agree from age", "16")
    tab.click("Save")
    expect tab.has_text(css("form"), "a leader from outside the family must make this change.")
    tab.type("A child must also agree from age", "13")
    tab.type("Time zone", "Pacific/Honolulu")
    tab.click("Save")
    expect tab.has_text(css("form"), "Try again at another hour.")
    expect signed_in("ann").send(Server.club.settings()).ages.agree == 12
  })
}
