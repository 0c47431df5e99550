// Compares the real server with a plain model of NOTES.md, over generated months. The proofs say
// that each reply fits the saved rows. This also shows that every answer that should be taken is,
// and that the days which have passed stay as they ended.
import calls { Seen }
import time { Date }
import server/scenarios { TestClient }
import ../share/ages { Ages }
import ../share/consent { Choice, Seat, Status }
import ./account { signed_in }
import ./answers { Question }
import ./birthdays
import ./helpers/actions {
  accepting, correct_birth_date, inviting, mark_as_left, say, set_ages, set_canceled, set_disabled,
  take_back, unlinking,
}
import ./helpers/clubs { set_up }
import ./helpers/samples { climbing, march }
import ./main { play, skip_days }
import ./registers { Entry }

type Person = ann | bo | maya

fn Person.seat(self) -> Seat {
  if self is :maya { :young_person } else { :parent }
}

// Maya turns 12 during the month, so these put her in each stage and across each change of stage.
type NearAge = Int where 11 <= it <= 13

type Span = before_birthday | from_birthday | whole_month

type Step =
  | say(Person, Choice)
  | change_ages(NearAge, NearAge)
  | unlink_or_relink(Person)
  | disable_or_enable(Person)
  | correct_birth_year
  | leave_or_return
  | cancel(Span)
  | restore(Span)
  | go_to_next_session
  | go_past_next_session

type Steps = List<Step> where it.size <= 14

// The model's dates are days of March 2027.
const sessions = [3, 10, 17, 24, 31]
const birthday = 17

// All that a day's register depends on. The lists are in the order of Person.
data Position {
  ages: Ages = Ages { agree: 12, alone: 16 },
  birth_year: Int = 2015,
  is_in_club: Bool = true,
  canceled: Set<Int> = Set(),
  is_linked: List<Bool> = [true, true, true],
  is_enabled: List<Bool> = [true, true, true],
  answers: List<Choice?> = [none, none, none],
}

fn Position.can_reach_form(self, person: Person) -> Bool {
  @is_in_club and @is_linked[Int(person)] and @is_enabled[Int(person)]
}

// Whatever keeps someone from their form ends their yes.
fn Position.end_stranded_yeses(edit self) {
  for person in Person.all {
    if not @can_reach_form(person) and @answers[Int(person)] is some(:yes) {
      @answers[Int(person)] = none
    }
  }
}

data Model {
  today: Int = 1,
  current: Position = Position {},
  ended: Map<Int, Position> = Map(),
  last_shown: Map<Int, List<Entry>> = Map(),  // what the server itself said as each day ended
  times_answered: List<Int> = [0, 0, 0],
}

fn entries_shown(client: TestClient, day: Int) -> List<Entry> {
  client.send(Server.registers.of_day(march(day))).registers[0].entries
}

fn Model.go_to(edit self, day: Int) {
  for past in sessions.filter(it => @today <= it < day) {
    @ended[past] = @current
    @last_shown[past] = entries_shown(signed_in("admin"), past)
  }

  skip_days(day - @today)
  @today = day
}

fn Position.needed_seats(self, day: Int) -> List<Seat> {
  age = if day < birthday { 2026 - @birth_year } else { 2027 - @birth_year }
  if age >= @ages.alone {
    [:young_person]
  } else if age >= @ages.agree {
    [:parent, :young_person]
  } else {
    [:parent]
  }
}

fn Model.has_a_say(self, person: Person) -> Bool {
  @current.can_reach_form(person)
    and sessions.any(day => day >= @today and @current.needed_seats(day).has(person.seat()))
}

// Returns Maya's status, and whose answer is missing.
fn Position.entry_on(self, day: Int) -> (Status, List<Seat>) {
  var missing = List<Seat>(), is_blocked = false
  for seat in @needed_seats(day) {
    asked = Person.all.filter(it => it.seat() == seat and @is_linked[Int(it)])
    given = asked.map(it => @answers[Int(it)])
    if given.any(it => it is some(:no)) { is_blocked = true }
    if given.all(it => it is none) { missing.push(seat) }
  }

  (if is_blocked { :blocked } else if missing.is_empty() { :allowed } else { :waiting }, missing)
}

fn Model.check(self, client: TestClient) {
  for day in sessions {
    shown = entries_shown(client, day)
    if day < @today { expect shown == @last_shown[day] }

    position = if day < @today { @ended[day] } else { @current }
    expect shown.map(it => (it.standing.status, it.standing.missing))
      == [position.entry_on(day)].filter(
        _ => position.is_in_club and not position.canceled.has(day)
      )
  }

  will_lapse = @today < birthday
    and @current.is_in_club
    and sessions.any(day => day >= birthday and not @current.canceled.has(day))
    and @current.entry_on(birthday - 1).0 is :allowed
    and @current.entry_on(birthday).0 is not :allowed
  flagged = client.send(Server.birthdays.coming()).filter(it => it.ends_a_permission)
  expect flagged.map(it => it.day) == [march(birthday)].filter(_ => will_lapse)
}

fn play_out(steps: [Step]) {
  play(() => {
    ids = set_up([:maya])
    first_sessions = Person.all.map(person => signed_in(person.name))
    var model = Model {}
    for step in steps {
      next_session = sessions.first_where(day => day >= model.today) else model.today
      match step {
        :say(person, choice) => {
          seen = Seen.of(Question {
            activity_id: ids.activity,
            child_id: ids.maya,
            terms: climbing(),
            my_choice: model.current.answers[Int(person)],
            times_answered: model.times_answered[Int(person)],
          })

          client = if model.current.is_enabled[Int(person)] {
            signed_in(person.name)
          } else {
            copy first_sessions[Int(person)]
          }

          status = client.post_call(Server.answers.give(seen, choice)).status()
          expect if model.has_a_say(person) { status == 200 } else { 400 <= status < 500 }
          if status == 200 {
            model.current.answers[Int(person)] = choice
            model.times_answered[Int(person)] += 1
          }
        }
        :change_ages(one, other) => {
          model.current.ages = Ages { agree: min(one, other), alone: max(one, other) }
          set_ages(signed_in("admin"), min(one, other), max(one, other))
        }
        :unlink_or_relink(person) => {
          was_linked = model.current.is_linked[Int(person)]
          if was_linked {
            signed_in("admin").send(unlinking(ids.maya, person.name))
          } else {
            can_be_linked = model.current.is_in_club and model.current.is_enabled[Int(person)]
            if not can_be_linked { continue }
            signed_in("admin").send(inviting(ids.maya, person.seat(), person.name))
            signed_in(person.name).send(accepting(signed_in(person.name)))
          }

          model.current.is_linked[Int(person)] = not was_linked
        }
        :disable_or_enable(person) => {
          was_enabled = model.current.is_enabled[Int(person)]
          set_disabled(person.name, was_enabled)
          model.current.is_enabled[Int(person)] = not was_enabled
        }
        :correct_birth_year => {
          model.current.birth_year = if model.current.birth_year == 2015 { 2014 } else { 2015 }
          correct_birth_date(ids.maya, Date.of(model.current.birth_year, 3, birthday) else never)
        }
        :leave_or_return => {
          if model.current.is_in_club { mark_as_left(ids.maya) } else { take_back(ids.maya) }

          model.current.is_in_club = not model.current.is_in_club
        }
        :cancel(span) | :restore(span) => {
          days = sessions.filter(
            day => day >= model.today
              and (span is :whole_month or (day < birthday) == (span is :before_birthday))
          )
          set_canceled(ids.activity, days, step is :cancel(_))
          for day in days {
            if step is :cancel(_) {
              model.current.canceled.add(day)
            } else {
              model.current.canceled.swap_remove(day)
            }
          }
        }
        :go_to_next_session => model.go_to(next_session)
        :go_past_next_session => model.go_to(next_session + 1)
      }

      model.current.end_stranded_yeses()
      model.check(signed_in("admin"))
    }

    if model.current.can_reach_form(:maya) { model.check(signed_in("maya")) }
  })
}

test "the server agrees with a plain model" (steps: Steps) with scenarios {
  set_time_limit(5m)
  play_out(steps)
}

test "it agrees through a whole month in which everyone changes their mind" with scenarios {
  play_out([
    :say(:ann, :yes), :say(:maya, :no), :go_to_next_session, :say(:bo, :no), :go_past_next_session,
    :say(:bo, :yes), :say(:ann, :no), :unlink_or_relink(:bo), :say(:bo, :no), :say(:ann, :yes),
    :go_past_next_session, :change_ages(11, 12), :say(:ann, :no), :say(:maya, :yes),
    :unlink_or_relink(:bo), :go_past_next_session, :change_ages(13, 13), :say(:maya, :no),
    :say(:bo, :no), :go_past_next_session, :change_ages(12, 12), :go_past_next_session,
    :say(:maya, :no),
  ])
}

test "it agrees whatever is changed and changed back, before, on or after a session's day"
    with scenarios {
  set_time_limit(5m)
  choice = each(Choice.all)
  change: Step = each(
    :leave_or_return,
    :correct_birth_year,
    :unlink_or_relink(:ann),
    :unlink_or_relink(:maya),
    :disable_or_enable(:ann),
    :disable_or_enable(:maya),
  )

  var steps: List<Step> = [
    :change_ages(11, 12),
    :say(:ann, :no),
    :say(:ann, choice),
    :say(:maya, choice),
  ]
  steps.extend([each(:go_to_next_session, :go_past_next_session), change])
  if each(true, false) { steps.push(:go_past_next_session) }
  steps.extend([change, :say(:ann, :yes), :say(:maya, :yes), :go_past_next_session, change])
  play_out(steps)
}

test "it agrees on who may answer, whichever sessions are canceled" with scenarios {
  (span, person) = (each(Span.all), each(Person.ann, Person.maya))
  play_out([
    :change_ages(12, 12),
    :say(person, :yes),
    :cancel(span),
    :say(person, :no),
    :restore(span),
  ])
}
