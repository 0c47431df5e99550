import server/scenarios { checkpoint, wait }
import ./helpers/actions { mark_as_left, say, set_canceled, set_disabled, set_places }
import ./helpers/clubs { full_club, ivy_before_jon }
import ./helpers/readings { mail_from }
import ./main { play, skip_days }

test "a family gets one mail for each child, with the dates gained" with scenarios {
  play(() => {
    ids = full_club()
    skip_days(3)
    expect mail_from(() => say("cy", ids.ivy, :no)) == [
      "ann: Maya 10",
      "ann: Theo 17 24 31",
      "bo: Maya 10",
      "bo: Theo 17 24 31",
      "maya: Maya 10",
      "theo: Theo 17 24 31",
    ]
  })
}

test "the mail names the child, the activity and the dates" with scenarios {
  play(() => {
    (ids, since) = (ivy_before_jon(), checkpoint())
    set_canceled(ids.activity, [3, 10, 17], true)
    say("cy", ids.ivy, :no)
    wait(1m)
    expect since.outgoing_calls("MAIL di@example.com")[0].body.lines()[..4] == [
      "Jon has moved up from the reserve list, and now has a place in Climbing at Our youth club on:",
      "",
      "March 24, 2027",
      "March 31, 2027",
    ]
  })
}

test "whatever frees a place causes the mail" with scenarios {
  play(() => {
    ids = ivy_before_jon()
    cause = each("disabling", "leaving", "raising", "removing")
    expect mail_from(() => match cause {
      "disabling" => set_disabled("cy", true)
      "leaving" => mark_as_left(ids.ivy)
      "raising" => set_places(ids.activity, 2)
      else => set_places(ids.activity, none)
    }) == ["di: Jon 3 10 17 24 31"]
  })
}

test "a disabled account isn't mailed" with scenarios {
  play(() => {
    ids = ivy_before_jon()
    say("di", ids.jon, :no)
    say("ann", ids.maya, :yes)
    set_disabled("bo", true)
    expect mail_from(() => say("cy", ids.ivy, :no)) == ["ann: Maya 3 10", "maya: Maya 3 10"]
  })
}

test "there's no mail for a free place, a better number, a reserve who leaves or a canceled session"
    with scenarios {
  play(() => {
    expect mail_from(() => {
      ids = full_club()
      say("ann", ids.maya, :no)
      set_canceled(ids.activity, [3, 10, 17, 24, 31], true)
      say("cy", ids.ivy, :no)
      set_canceled(ids.activity, [3, 10, 17, 24, 31], false)
    }).is_empty()
  })
}
