import calls { ExportCall }
import server/scenarios { kill, start }
import ../share/queue { Spot }
import ../share/skipping { Move }
import ./account { signed_in }
import ./main { play, skip_days }
import ./promotions { mail_from }
import ./queues { ivy_before_jon, line_on_march }
import ./registers { Tally }
import ./reminders
import ./samples { climbing, march }
import ./siblings { form_of, on_march, say_for, set_canceled, three_families }

// The call that this person's form for climbing would send, for a day in March.
pub fn moving(name: Str, child_id: Str, move: Move, day: Int) -> ExportCall<()> {
  form = form_of(name, child_id)
  plan = form.plans.first_where(it => it.day == march(day)) else panic("they have no say then")
  expect plan.next_move == move
  Server.skips.make(form.activity.id, child_id, Seen.of(plan))
}

pub fn skip(name: Str, child_id: Str, day: Int) {
  signed_in(name).send(moving(name, child_id, :skip, day))
}

pub fn undo(name: Str, child_id: Str, day: Int) {
  signed_in(name).send(moving(name, child_id, :undo, day))
}

// A call that no form offered.
fn made_up(activity_id: Str, child_id: Str, day: Int, next_move: Move = :skip) -> ExportCall<()> {
  plan = Plan { day: march(day), next_move, stake: :nothing, moves_made: 0 }
  Server.skips.make(activity_id, child_id, Seen.of(plan))
}

// What the register says of a child on each of the five Wednesdays.
fn month_of(child_id: Str) -> Text {
  words = [3, 10, 17, 24, 31].map(day => {
    standing = on_march(day, child_id)
    if standing.may_take_part() { return "in" }
    if standing.spot is :reserve(number) { return "reserve {number}" }
    if standing.is_not_coming() {
      "not coming ({standing.skipped_by else never})"
    } else {
      Text(standing.status.name)
    }
  })

  words.join(", ")
}

fn tally_on(day: Int) -> Tally {
  signed_in("admin").send(Server.registers.of_day(march(day))).registers[0].tally
}

// ## The ticket's cases

test "a skip is for one date, and outlasts another yes until it's undone" with scenarios {
  play(() => {
    ids = three_families(climbing())
    say_for("cy", ids.ivy, :yes)
    skip("cy", ids.ivy, 10)
    expect month_of(ids.ivy) == "in, not coming (cy), in, in, in"
    expect tally_on(10) == Tally { allowed: 0, reserves: 0, waiting: 3, not_coming: 1, blocked: 0 }
    say_for("cy", ids.ivy, :yes)
    expect month_of(ids.ivy) == "in, not coming (cy), in, in, in"
    undo("cy", ids.ivy, 10)
    expect month_of(ids.ivy) == "in, in, in, in, in"
  })
}

test "a skip gives that day's place to a reserve, and an undo doesn't take it back" with scenarios {
  play(() => {
    ids = ivy_before_jon()
    expect mail_from(() => skip("cy", ids.ivy, 10)) == ["di: Jon 10"]
    expect month_of(ids.jon) == "reserve 1, in, reserve 1, reserve 1, reserve 1"
    expect on_march(10, ids.ivy).spot == Spot.outside(0)
    expect mail_from(() => undo("cy", ids.ivy, 10)).is_empty()
    expect month_of(ids.ivy) == "in, reserve 1, in, in, in"
  })
}

test "a reserve who skips gives up their number for that day" with scenarios {
  play(() => {
    ids = ivy_before_jon()
    say_for("ann", ids.maya, :yes)
    expect mail_from(() => skip("di", ids.jon, 3)).is_empty()
    expect [3, 10].map(line_on_march) == ["Ivy, 1: Maya", "Ivy, 1: Jon, 2: Maya"]
    undo("di", ids.jon, 3)
    expect line_on_march(3) == "Ivy, 1: Maya, 2: Jon"
  })
}

fn reminder_reaches_di(activity_id: Str) -> Bool {
  since = scenarios.checkpoint()
  _ = signed_in("admin").send(Server.reminders.send(activity_id))
  scenarios.wait(1m)
  since.outgoing_calls("MAIL di@example.com").any(it => it.contains("waiting for your answer"))
}

test "a session can be skipped with no answer, and then causes no reminder" with scenarios {
  play(() => {
    ids = three_families(climbing())
    skip("di", ids.jon, 3)
    expect month_of(ids.jon) == "not coming (di), waiting, waiting, waiting, waiting"
    expect tally_on(3) == Tally { allowed: 0, reserves: 0, waiting: 3, not_coming: 1, blocked: 0 }
    expect reminder_reaches_di(ids.climbing)

    skip_days(1)
    for day in [10, 17, 24, 31] { skip("di", ids.jon, day) }
    expect not reminder_reaches_di(ids.climbing)
    undo("di", ids.jon, 10)
    expect month_of(ids.jon).starts_with("not coming (di), waiting, not coming (di)")
  })
}

test "a no is shown and counted in place of a skip, which outlasts it" with scenarios {
  play(() => {
    ids = three_families(climbing())
    say_for("cy", ids.ivy, :yes)
    skip("cy", ids.ivy, 10)
    say_for("cy", ids.ivy, :no)
    expect month_of(ids.ivy) == "blocked, blocked, blocked, blocked, blocked"
    expect [3, 10, 17, 24, 31].map(tally_on)
      == List.filled(5, Tally { allowed: 0, reserves: 0, waiting: 3, not_coming: 0, blocked: 1 })
    say_for("cy", ids.ivy, :yes)
    expect month_of(ids.ivy) == "in, not coming (cy), in, in, in"
  })
}

test "a young person's skip outlasts a cancellation and a restart" with scenarios {
  play(() => {
    ids = three_families(climbing())
    say_for("ann", ids.theo, :yes)
    say_for("theo", ids.theo, :yes)
    skip("theo", ids.theo, 10)
    expect form_of("ann", ids.theo).sessions[1].skipped_by == "Theo"
    for is_canceled in [true, false] { set_canceled(ids.climbing, [10], is_canceled) }
    kill()
    start([])
    expect month_of(ids.theo) == "in, not coming (Theo), in, in, in"
  })
}

test "a session can be skipped on its day, but not after, and nor can a day with none"
    with scenarios {
  play(() => {
    ids = three_families(climbing())
    say_for("cy", ids.ivy, :yes)
    skip_days(2)
    skip("cy", ids.ivy, 3)
    (late_undo, late_skip) = (moving("cy", ids.ivy, :undo, 3), moving("di", ids.jon, :skip, 3))
    skip_days(1)
    for (name, call) in [("cy", late_undo), ("di", late_skip)] {
      expect signed_in(name).send(call) fails e
        and e.message == "That session's date has already passed."
    }

    expect month_of(ids.ivy) == "not coming (cy), in, in, in, in"
    expect signed_in("cy")
        .send(made_up(ids.climbing, ids.ivy, 11, next_move: each(Move.all))) fails e
      and e.message == "This activity has no session on that date."
  })
}
