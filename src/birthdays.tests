import test_tabs { css }
import server/scenarios { wait }
import ../share/child { Details }
import ./account { joined, signed_in }
import ./helpers/actions { enrolled, listed, say, set_ages }
import ./helpers/clubs { mixed_answers, set_up }
import ./helpers/samples { day, terms_of }
import ./main { play, skip_days }
import ./planning
import ./registers

fn lapsing_days() -> List<Date> {
  signed_in("admin")
    .send(Server.birthdays.coming())
    .filter(it => it.ends_a_permission)
    .map(it => it.day)
}

test "a birthday is flagged until the child has said yes too" with scenarios, test_tabs {
  play(() => {
    ids = mixed_answers()
    tab = signed_in("admin").open_tab("/birthdays")
    expect tab.texts(css(".lapsing h3, .lapsing small, .lapsing .badge"))
      == ["Maya turns 12", "From Mar 17, 2027: Waiting for Maya", "May take part", "Answer missing"]
    expect tab.texts(css(".others h3, .others small, .others .badge"))
      == ["Theo turns 16", "From Mar 24, 2027: Theo said yes", "Blocked", "May take part"]
    expect signed_in("ann").open_tab("/birthdays").texts(css("h3")) == ["Maya turns 12"]

    say("maya", ids.maya, :no)
    wait(5s)
    expect tab.texts(css(".lapsing .badge")) == ["May take part", "Blocked"]
    say("maya", ids.maya, :yes)
    wait(5s)
    expect tab.is_visible("No birthday will interrupt a permission that stands today.")
    expect tab.texts(css(".others h3")) == ["Maya turns 12", "Theo turns 16"]
  })
}

test "a birthday is flagged only if a session goes ahead on or after it" with scenarios {
  play(() => {
    date = each("2027-03-16", "2027-03-17", "2027-08-01")
    ids = set_up([:maya], terms: terms_of("Hike", date))
    expect lapsing_days().is_empty()
    say("ann", ids.maya, :yes, "Hike")
    expect lapsing_days().has(day("2027-03-17")) == (date != "2027-03-16")
    signed_in("admin").send(Server.planning.set_canceled(ids.activity, [day(date)], true))
    expect lapsing_days().is_empty()
  })
}

test "a distant birthday is flagged once, even if the two ages are equal or close" with scenarios {
  play(() => {
    ids = set_up([:maya], terms: terms_of("Exchange trip", "2029-07-01"))
    say("ann", ids.maya, :yes, "Exchange trip")
    set_ages(signed_in("admin"), 13, each(13, 14))
    expect lapsing_days() == [day("2028-03-17")]
  })
}

test "a birthday is coming until the day itself" with scenarios {
  play(() => {
    _ = mixed_answers()
    skip_days(15)
    expect lapsing_days() == [day("2027-03-17")]
    skip_days(1)
    expect lapsing_days().is_empty()
  })
}

test "a child who was born on February 29 is asked from March 1 in other years" with scenarios {
  play(() => {
    (id, leader) =
      (enrolled(joined("cy"), Details { name: "Lea", born: day("2016-02-29") }), signed_in("admin"))
    set_ages(leader, 13, 16)
    _ = listed(terms_of("Camp", "2029-02-27", :daily, "2029-03-02"))
    say("cy", id, :yes, "Camp")
    standings = ["2029-02-28", "2029-03-01"].map(date => {
      copy leader.send(Server.registers.of_day(day(date))).registers[0].entries[0].standing
    })

    expect standings.map(it => (it.age, it.may_take_part(), it.reason))
      == [(12, true, "cy said yes"), (13, false, "Waiting for Lea, who has no account yet")]
    expect lapsing_days() == [day("2029-03-01")]
  })
}

test "a birthday that affects no activity is listed for the year before it"
    with scenarios, test_tabs {
  play(() => {
    ann = joined("ann")
    _ = enrolled(ann, Details { name: "Leap", born: day("2016-02-29") })
    _ = enrolled(ann, Details { name: "Later", born: day("2016-03-01") })
    expect ann.open_tab("/birthdays").texts(css(".birthday h3, .birthday p")) == [
      "Leap turns 12",
      "Feb 29, 2028, in 11 months. From then, they have to agree too. They'll need an account.",
    ]
  })
}
