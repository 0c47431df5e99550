// Rows that only an earlier release could have saved.
import calls { Seen }
import server/private_rows { Private }
import server/saved_state { Tx }
import server/scenarios { start, wait }
import ../share/ages { Ages }
import ../share/consent { Choice, Status }
import ./access
import ./account { signed_in }
import ./helpers/actions { moving, undo }
import ./helpers/readings { entries_on_march, invitees_of, line_on_march, month_of }
import ./helpers/samples { climbing, march, maya }
import ./main { play_on_data, skip_days }
import ./people
import ./roles { Role }
import ./sheet { Sheet }
import ./state { Activity, AgeChange, Answer, State }

fn club_with_maya() -> State {
  var db = State {}
  db.activities.insert("climbing", Activity { terms: climbing() })
  db.put_child("maya", maya(), :member(march(1)))
  db.ties.insert(("maya", "ann"), :parent)
  db
}

fn add_answer(edit db: State, id: Str, choice: Choice, day: Int) {
  answer = Answer {
    account_id: "ann",
    seat: :parent,
    choice,
    at: march(day).start_of_day(),
    day: march(day),
  }

  db.answers.insert(("climbing", "maya", id), Private("maya", answer))
}

fn leader_on(day: Int) -> Tx {
  saved_state.fake_tx("lee", march(day).start_of_day(), Role.leader.rank())
}

// Maya's status on March 3 and March 10, as it's seen on March 5.
fn statuses(db: State) -> List<Status> {
  viewer = access.writer(db, leader_on(5))
  sheet =
    Sheet(db, viewer, access.child(db, viewer, "maya"), access.activity(db, viewer, "climbing"))
  [3, 10].map(day => sheet.standing_on(db, march(day)).status)
}

test "a day that a time zone once reopened keeps the no that it ended with" {
  var db = club_with_maya()
  add_answer(edit db, "001", :no, day: 4)
  db.age_changes.insert("002", AgeChange { since: march(3), ages: Ages { agree: 12, alone: 16 } })
  add_answer(edit db, "003", :yes, day: 4)
  db.age_changes.insert("004", AgeChange { since: march(4), ages: Ages { agree: 13, alone: 16 } })
  expect statuses(db) == [:blocked, :allowed]
}

test "the yes of an account that was already disabled ends at the upgrade" {
  var db = club_with_maya(), tx = leader_on(4)
  add_answer(edit db, "001", :yes, day: 1)
  expect not is_disabling_recorded(db, "ann") and statuses(db) == [:allowed, :allowed]
  people.end_yeses_of(edit db, edit tx, "ann")
  expect is_disabling_recorded(db, "ann") and statuses(db) == [:allowed, :waiting]
}

test "the yes of an account that was already unlinked ends when it's linked again" {
  var db = club_with_maya(), tx = saved_state.fake_tx("ann", march(4).start_of_day())
  add_answer(edit db, "001", :yes, day: 1)
  db.ties.remove(("maya", "ann"))
  db.put_account("ann", "Ann", "ann@example.com")
  invitation = Invitation {
    child_name: "Maya",
    seat: :parent,
    sender_id: "lee",
    expires: tx.now + 1h,
  }

  db.invitations.insert(("maya", "ann@example.com"), invitation)
  offer = family.Offer { child_id: "maya", child_name: "Maya", seat: :parent, sender: "" }
  family.accept(edit db, edit tx, Seen.of(offer))
  expect db.seat_of("maya", "ann") == :parent and statuses(db) == [:waiting, :waiting]
}

// ## Starting on an earlier release's data

// The release at acebdad saved this in a scene that began as `set_up()` does.
// - Ann and Maya said yes. Ann skipped March 24 for her, which Maya undid, and Bo skipped March 3
//   and 10. Ann skipped March 10 for Theo.
// - A quiz on March 11 has one place. Ann said yes for Maya, Bo skipped it, and Di said yes for
//   Jon.
// - Cy invited wrong as Ivy, and gran. The admin disabled Cy, invited ivy as Ivy, and enabled Cy,
//   who then invited uncle.
// - Lee, a leader, invited wrong as Jon, and early-1 to early-5 for Theo. The admin demoted Lee,
//   invited jon as Jon and late-1 to late-5 for Theo, and made Lee a leader again.
// - Max, a leader, invited aunt for Jon, and was demoted.
// - On March 2, the admin unlinked Bo from Maya.
const earlier_release: [u8] = embed "../test/earlier_release.state"

fn upgrade_on_march_4(scene: fn()) {
  play_on_data(earlier_release, () => {
    wait(72h)
    start([])
    if each(false, true) { skip_days(0) }
    scene()
  })
}

fn child_named(name: Str) -> Text {
  copy (entries_on_march(10).first_where(it => it.name == name) else never).child_id
}

test "past days stay as they were shown, and coming ones go by whose skip counts" with scenarios {
  upgrade_on_march_4(() => {
    (maya_id, theo_id) = (child_named("Maya"), child_named("Theo"))
    expect month_of(maya_id) == "not coming (bo), in, in, in, in"
    expect line_on_march(11) == "Jon, 1: Maya"

    expect month_of(theo_id) == "waiting, not coming (ann), waiting, waiting, waiting"
    expect signed_in("bo").send(moving("bo", theo_id, :undo, 10, is_offered: false)) fails e
      and e.kind is :forbidden
    undo("ann", theo_id, 10)

    skip_days(28)
    expect month_of(maya_id) == "not coming (bo), in, in, in, in"
    expect month_of(theo_id) == "waiting, waiting, waiting, waiting, waiting"
  })
}

test "invitations that had ended stay ended, even those that the earlier release revived"
    with scenarios {
  upgrade_on_march_4(() => {
    admin = signed_in("admin")
    admin.send(Server.people.set_role(people.id_of(admin, "max"), :leader))
    (ids, late) = (["Ivy", "Jon", "Theo"].map(child_named), "late-1 late-2 late-3 late-4 late-5")
    expect ids.map(id => invitees_of(id, true)) == ["ivy uncle", "jon", late]
    expect ids.map(id => invitees_of(id, false))
      == ["gran wrong", "aunt wrong", late.replace("late", "early")]
  })
}
