// Rows that only an earlier release could have saved.
import server/private_rows { Private }
import server/saved_state { Tx }
import ../share/ages { Ages }
import ../share/consent { Choice, Status }
import ./access
import ./people
import ./roles { Role }
import ./samples { climbing, march, maya }
import ./sheet { Sheet }
import ./state { Activity, AgeChange, Answer, State }

fn club_with_maya() -> State {
  var db = State {}
  db.activities.insert("climbing", Activity { terms: climbing() })
  db.put_child("maya", maya(), :member(march(1)))
  db.ties.insert(("maya", "ann"), :parent)
  db
}

fn add_answer(edit db: State, id: Str, choice: Choice, day: Int) {
  answer = Answer {
    account_id: "ann",
    seat: :parent,
    choice,
    at: march(day).start_of_day(),
    day: march(day),
  }

  db.answers.insert(("climbing", "maya", id), Private("maya", answer))
}

fn leader_on(day: Int) -> Tx {
  saved_state.fake_tx("lee", march(day).start_of_day(), Role.leader.rank())
}

// Maya's status on March 3 and March 10, as it's seen on March 5.
fn statuses(db: State) -> List<Status> {
  viewer = access.writer(db, leader_on(5))
  record =
    Sheet(db, viewer, access.child(db, viewer, "maya"), access.activity(db, viewer, "climbing"))
  [3, 10].map(day => record.standing_on(db, march(day)).status)
}

test "a day that a time zone once reopened keeps the no that it ended with" {
  var db = club_with_maya()
  add_answer(edit db, "001", :no, day: 4)
  db.age_changes.insert("002", AgeChange { since: march(3), ages: Ages { agree: 12, alone: 16 } })
  add_answer(edit db, "003", :yes, day: 4)
  db.age_changes.insert("004", AgeChange { since: march(4), ages: Ages { agree: 13, alone: 16 } })
  expect statuses(db) == [:blocked, :allowed]
}

test "the yes of an account that was already disabled ends from the first start" {
  var db = club_with_maya(), tx = leader_on(4)
  add_answer(edit db, "001", :yes, day: 1)
  expect not people.is_disabling_recorded(db, "ann") and statuses(db) == [:allowed, :allowed]
  people.end_yeses_of(edit db, edit tx, "ann")
  expect people.is_disabling_recorded(db, "ann") and statuses(db) == [:allowed, :waiting]
}
