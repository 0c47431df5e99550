// Compares the real server with a plain model of NOTES.md, over generated months. The proofs say
// that each reply fits the saved rows. This also shows that every answer that should be taken is,
// and that the days which have passed stay as they ended.
import calls { Seen }
import time { Date }
import server/scenarios { TestClient }
import ../share/ages { Ages }
import ../share/consent { Choice, Seat, Status }
import ./account { signed_in }
import ./answers { Question, household }
import ./birthdays
import ./club { set_ages }
import ./family { accepting, inviting, unlinking }
import ./main { play, skip_days }
import ./planning { listed }
import ./registers
import ./samples { climbing, march, maya }

type Person = ann | bo | own

// Maya turns 12 during the month, so these put her in each stage and across each change of stage.
type NearAge = Int where 11 <= it <= 13

type Step =
  | say(Person, Choice)
  | change_ages(NearAge, NearAge)
  | unlink_or_relink_bo
  | go_to_next_session
  | go_past_next_session

type Steps = List<Step> where it.size <= 14

// The model's dates are days of March 2027.
const sessions = [3, 10, 17, 24, 31]
const birthday = 17

// The answers are in the order of Person.
data Position {
  ages: Ages = Ages { agree: 12, alone: 16 },
  answers: List<Choice?> = [none, none, none],
}

data Model {
  today: Int = 1,
  current: Position = Position {},
  ended: Map<Int, Position> = Map(),
  has_bo: Bool = true,
  times_answered: List<Int> = [0, 0, 0],
}

fn Model.go_to(edit self, day: Int) {
  skip_days(day - @today)
  for past in @today..day { @ended[past] = @current }
  @today = day
}

fn needed_seats(ages: Ages, day: Int) -> List<Seat> {
  age = if day < birthday { 11 } else { 12 }
  if age >= ages.alone {
    [:young_person]
  } else if age >= ages.agree {
    [:parent, :young_person]
  } else {
    [:parent]
  }
}

fn Model.has_a_say(self, person: Person) -> Bool {
  seat: Seat = if person is :own { :young_person } else { :parent }
  (person is not :bo or @has_bo)
    and sessions.any(day => day >= @today and needed_seats(@current.ages, day).has(seat))
}

// Returns Maya's status, and whose answer is missing.
fn Model.entry_on(self, day: Int) -> (Status, List<Seat>) {
  position = if day < @today { @ended[day] } else { @current }
  var missing = List<Seat>(), is_blocked = false
  for seat in needed_seats(position.ages, day) {
    given = if seat is :young_person {
      position.answers[2..]
    } else {
      position.answers[..if @has_bo { 2 } else { 1 }]
    }

    if given.any(it => it is some(:no)) { is_blocked = true }
    if given.all(it => it is none) { missing.push(seat) }
  }

  (if is_blocked { :blocked } else if missing.is_empty() { :allowed } else { :waiting }, missing)
}

fn Model.check(self, client: TestClient) {
  for day in sessions {
    standing =
      copy client.send(Server.registers.of_day(march(day))).registers[0].entries[0].standing
    expect (standing.status, standing.missing) == @entry_on(day)
  }

  will_lapse = @today < birthday
    and @entry_on(birthday - 1).0 is :allowed
    and @entry_on(birthday).0 is not :allowed
  flagged = client.send(Server.birthdays.coming()).filter(it => it.ends_a_permission)
  expect flagged.map(it => it.day) == [march(birthday)].filter(_ => will_lapse)
}

fn play_out(steps: [Step]) {
  play(() => {
    (home, activity_id) = (household(maya()), listed(climbing()))
    var model = Model {}
    for step in steps {
      next_session = sessions.first_where(day => day >= model.today) else model.today
      match step {
        :say(person, choice) => {
          seen = Seen.of(Question {
            activity_id,
            child_id: home.child_id,
            terms: climbing(),
            my_choice: model.current.answers[Int(person)],
            times_answered: model.times_answered[Int(person)],
          })

          status = signed_in(person.name).post_call(Server.answers.give(seen, choice)).status()
          expect if model.has_a_say(person) { status == 200 } else { 400 <= status < 500 }
          if status == 200 {
            model.current.answers[Int(person)] = choice
            model.times_answered[Int(person)] += 1
          }
        }
        :change_ages(one, other) => {
          model.current.ages = Ages { agree: min(one, other), alone: max(one, other) }
          set_ages(signed_in("admin"), min(one, other), max(one, other))
        }
        :unlink_or_relink_bo => {
          if model.has_bo {
            signed_in("admin").send(unlinking(home.child_id, "bo"))
          } else {
            signed_in("ann").send(inviting(home.child_id, :parent, "bo"))
            signed_in("bo").send(accepting(signed_in("bo")))
          }

          model.has_bo = not model.has_bo
        }
        :go_to_next_session => model.go_to(next_session)
        :go_past_next_session => model.go_to(next_session + 1)
      }

      model.check(signed_in("admin"))
    }

    model.check(signed_in("own"))
  })
}

test "the server agrees with a plain model" (steps: Steps) with scenarios {
  set_time_limit(5m)
  play_out(steps)
}

test "it agrees through a whole month in which everyone changes their mind" with scenarios {
  play_out([
    :say(:ann, :yes), :say(:own, :no), :go_to_next_session, :say(:bo, :no), :go_past_next_session,
    :say(:bo, :yes), :say(:ann, :no), :unlink_or_relink_bo, :say(:bo, :no), :say(:ann, :yes),
    :go_past_next_session, :change_ages(11, 12), :say(:ann, :no), :say(:own, :yes),
    :unlink_or_relink_bo, :go_past_next_session, :change_ages(13, 13), :say(:own, :no),
    :say(:bo, :no), :go_past_next_session, :change_ages(12, 12), :go_past_next_session,
    :say(:own, :no),
  ])
}
