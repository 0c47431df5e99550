// An activity that's only for some ages.
import calls { Edit, Seen }
import test_tabs { css }
import server/scenarios { checkpoint, wait }
import ../share/terms { AgeRange, Terms }
import ./account { signed_in }
import ./activities
import ./answers { Question }
import ./birthdays
import ./helpers/actions { correct_birth_date, say, set_ages, set_canceled }
import ./helpers/clubs { set_up }
import ./helpers/readings { entries_on_march, form_of, on_march }
import ./helpers/samples { climbing, day }
import ./main { play, skip_days }
import ./people { id_of }
import ./planning
import ./registers
import ./reminders

fn climbing_for(youngest: Int?, oldest: Int?) -> Terms {
  Terms { ..climbing(), age_range: AgeRange { youngest, oldest } }
}

fn names_on_march(number: Int) -> List<Text> { entries_on_march(number).map(it => it.name) }

// Sends a first yes, whether or not they have a form.
fn force_yes(name: Str, activity_id: Str, child_id: Str) {
  terms = signed_in(name).send(Server.activities.one(activity_id)).terms
  question = Question { activity_id, child_id, terms, my_choice: none, times_answered: 0 }
  signed_in(name).send(Server.answers.give(Seen.of(question), :yes))
}

fn flagged() -> List<Text> {
  birthdays = signed_in("admin").send(Server.birthdays.coming())
  birthdays.filter(it => it.ends_a_permission).map(it => it.name)
}

test "a child is only listed, counted, asked and chased while they're in range" with scenarios {
  play(() => {
    (ids, leader) = (set_up(terms: climbing_for(12, 15)), signed_in("admin"))
    expect [10, 17, 24].map(names_on_march) == [["Theo"], ["Maya", "Theo"], ["Maya"]]
    expect leader.send(Server.registers.of_activity(ids.activity)).map(it => it.tally.waiting)
      == [1, 1, 2, 1, 1]
    expect form_of("ann", ids.maya).sessions.map(it => it.day.day) == [17, 24, 31]
    expect form_of("ann", ids.theo).sessions.map(it => it.day.day) == [3, 10, 17]
    expect signed_in("cy").send(Server.answers.mine()).is_empty()
    expect force_yes("cy", ids.activity, ids.ivy) fails e
      and e.message == "Ivy is outside this activity's age range for every session that's left."

    wait(1m)  // The invitations go out first.
    since = checkpoint()
    expect leader.send(Server.reminders.send(ids.activity)) == 4
    wait(1m)
    expect ["ann", "bo", "maya", "theo", "cy", "di"].map(
      name => since.outgoing_calls("MAIL {name}@example.com").size
    ) == [1, 1, 1, 1, 0, 0]

    say("ann", ids.theo, :yes)
    widening = Edit.of(climbing_for(12, 15), climbing_for(12, 16))
    expect leader.send(Server.planning.update(ids.activity, widening)) fails e
      and e.message.contains("already answered")
  })
}

test "sessions that a child is too old for give no say or warning, and a past one keeps them"
    with scenarios {
  play(() => {
    ids = set_up(terms: climbing_for(none, 11))
    say("ann", ids.maya, :yes)
    expect flagged().is_empty()
    expect force_yes("maya", ids.activity, ids.maya) fails e
      and e.message.contains("a parent decides")

    skip_days(3)
    correct_birth_date(ids.maya, day("2014-03-17"))
    expect on_march(3, ids.maya).age == 11 and on_march(3, ids.maya).status is :allowed
    expect names_on_march(10) == ["Ivy", "Jon"]
    expect signed_in("ann").send(Server.answers.mine()).is_empty()
  })
}

test "a birthday is flagged if the child is in range for a session on or after it" with scenarios {
  play(() => {
    (youngest, oldest) = (each(0, 12), each(12, 25))
    say("ann", set_up(terms: climbing_for(youngest, oldest)).maya, :yes)
    expect flagged() == ["Maya"]
  })
}

test "a form stays while the child is in range for just a canceled session" with scenarios {
  play(() => {
    ids = set_up(terms: climbing_for(none, 11))
    set_canceled(ids.activity, [3, 10], true)
    say("ann", ids.maya, :no)
    expect form_of("ann", ids.maya).sessions.is_empty()
    expect form_of("ann", ids.maya).canceled_sessions.map(it => it.status) == [:blocked, :blocked]
  })
}

test "a child who is out of range still limits the ages that a leader in their family can set"
    with scenarios {
  play(() => {
    (ids, admin) = (set_up(terms: climbing_for(none, 11)), signed_in("admin"))
    admin.send(Server.people.set_role(id_of(admin, "ann"), :leader))
    say("bo", ids.maya, :no)

    // These ages only lift the block from Maya's 12th birthday, when she's too old to come.
    expect set_ages(signed_in("ann"), 12, 12) fails e and e.message.contains("your own family")
  })
}

// ## Through the page

test "a leader gives a range, in order and within bounds" with scenarios, test_tabs {
  play(() => {
    tab = signed_in("admin").open_tab("/activities/new")
    tab.type("Title", "Trip")
    tab.type("Place", "The coast")
    tab.type("Date", "2027-03-10")
    tab.type("Starts at", "18:30")
    for (youngest, oldest, refusal) in [
      ("13", "12", "The youngest age can't be above the oldest."),
      ("-1", "12", "Choose an age from 0 to 25."),
      ("13", "26", "Choose an age from 0 to 25."),
    ] {
      tab.type("Youngest age", youngest)
      tab.type("Oldest age", oldest)
      tab.click("Add activity")
      expect tab.is_visible(refusal)
    }

    (youngest, oldest, shown) = each(
      ("0", "25", "Ages 0 to 25"),
      ("12", "12", "Age 12"),
      ("12", "", "Ages 12 and over"),
      ("", "11", "Ages up to 11"),
    )
    tab.type("Youngest age", youngest)
    tab.type("Oldest age", oldest)
    tab.click("Add activity")
    expect tab.is_visible("Wednesday, Mar 10, 2027 at 6:30 PM · The coast · {shown}")
    tab.visit("/calendar?date=2027-03-10")
    expect tab.is_visible("No children are in the age range on this day.")
  })
}

test "a family sees the range, and the birthdays that cross it" with scenarios, test_tabs {
  play(() => {
    _ = set_up(terms: climbing_for(12, 15))
    tab = signed_in("ann").open_tab("/")
    expect tab.texts(css(".consent-form h3, .range-birthday")) == [
      "Climbing for Theo",
      "Theo's birthday on Mar 24, 2027 takes them out of the age range.",
      "Climbing for Maya",
      "Maya's birthday on Mar 17, 2027 brings them into the age range.",
    ]
    expect tab.has_text(css("main"), "The hall · Ages 12 to 15")

    neighbor = signed_in("cy").open_tab("/")
    expect neighbor.count(css(".consent-form, .to-do")) == 0
    neighbor.click("Activities")
    expect neighbor.has_text(css("main"), "The hall · Ages 12 to 15")
  })
}
