// Compares the real server with a plain model of the rules for age ranges, places and skips, over
// generated months in a club of four children. After each step the model works out everyone's
// consent afresh.
import time { Date }
import server/scenarios { checkpoint, wait }
import ../share/consent { Choice }
import ../share/queue { Spot }
import ../share/terms { AgeRange, Terms }
import ./account { signed_in }
import ./answers
import ./helpers/actions {
  correct_birth_date, link_parent, made_up, mark_as_left, moving, say, set_ages, set_canceled,
  set_disabled, set_places, skip, take_back, undo, unlinking,
}
import ./helpers/clubs { set_up }
import ./helpers/readings { entries_on_march, mail_since }
import ./helpers/samples { climbing }
import ./main { play, skip_days }

// These are in the order that they were registered.
table Kid | first_name: Str | month: Int | day: Int {
  maya    | "Maya"          | 3          | 17
  theo    | "Theo"          | 3          | 24
  ivy     | "Ivy"           | 6          | 1
  jon     | "Jon"           | 6          | 1
}

table Tie  | account: Str | kid: Kid | is_parent: Bool {
  ann_maya | "ann"        | :maya    | true
  ann_theo | "ann"        | :theo    | true
  bo_maya  | "bo"         | :maya    | true
  bo_theo  | "bo"         | :theo    | true
  own_maya | "maya"       | :maya    | false
  own_theo | "theo"       | :theo    | false
  cy_ivy   | "cy"         | :ivy     | true
  di_jon   | "di"         | :jon     | true
}

type FewPlaces = Int where 1 <= it <= 3
type BirthYear = Int where 2014 <= it <= 2016
type SessionIndex = Int where 0 <= it < 5

table Policy | agree: Int | alone: Int {
  usual      | 12         | 16
  early      | 10         | 12
  late       | 16         | 18
}

table Band | youngest: Int? | oldest: Int? {
  everyone | none           | none
  juniors  | none           | 11
  middle   | 10             | 15
}

type Step =
  | say(Tie, Choice)
  | skip_or_undo(Tie, SessionIndex)
  | change_ages(Policy)
  | change_places(FewPlaces?)
  | correct_birth_year(Kid, BirthYear)
  | leave_or_return(Kid)
  | disable_or_enable(Tie)
  | unlink_or_relink_bo
  | cancel_or_restore(SessionIndex)
  | wait_three_days

type Steps = List<Step> where it.size <= 14

// The model's dates are days of March 2027.
const sessions = [3, 10, 17, 24, 31]

data Session {
  register: List<Kid> = [],
  queue: List<Kid> = [],
  not_coming: List<Kid> = [],
  places: Int? = none,
}

fn Session.spot_of(self, kid: Kid) -> Spot {
  limit = @places else return :unlimited
  at = @queue.find(kid) else return :outside(max(0, limit - @queue.size))
  if at + 1 > limit { :reserve(at + 1 - limit) } else { :placed }
}

fn Session.lets_in(self, kid: Kid) -> Bool { @queue.has(kid) and @spot_of(kid) is not :reserve(_) }

data Model {
  band: Band,
  places: Int?,
  today: Int = 1,
  policy: Policy = :usual,
  birth_years: List<Int> = [2015, 2011, 2017, 2016],
  gone: Set<Kid> = Set(),
  disabled: Set<Text> = Set(),
  unlinked: Set<Tie> = Set(),
  canceled: Set<Int> = Set(),
  answers: Map<Tie, Choice> = Map(),
  skipped: Set<(Int, Int)> = Set(),  // a tie's number and a day
  by_day: Map<Int, Session> = Map.of(sessions, day => (day, Session {})),
}

// Returns whether it was added.
fn toggle<T: Key + Copy + Owned>(edit set: Set<T>, item: T) -> Bool {
  if set.has(item) { set.swap_remove(item) } else { set.add(item) }
  set.has(item)
}

fn Model.age_of(self, kid: Kid, day: Int) -> Int {
  2027 - @birth_years[Int(kid)] - if kid.month == 3 and day >= kid.day { 0 } else { 1 }
}

fn Model.is_listed(self, kid: Kid, day: Int) -> Bool {
  not @gone.has(kid) and (@band.youngest else 0) <= @age_of(kid, day) <= (@band.oldest else 99)
}

fn Model.is_asked(self, kid: Kid, is_parent: Bool, day: Int) -> Bool {
  if is_parent { @age_of(kid, day) < @policy.alone } else { @age_of(kid, day) >= @policy.agree }
}

fn Model.has_consent(self, kid: Kid, day: Int) -> Bool {
  [true, false].all(is_parent => {
    ties =
      Tie.all.filter(it => it.kid == kid and it.is_parent == is_parent and not @unlinked.has(it))
    given = ties.filter_map(it => if @answers.has(it) { some(@answers[it]) } else { none })
    not @is_asked(kid, is_parent, day) or (given.has(:yes) and not given.has(:no))
  })
}

fn Model.is_blocked(self, kid: Kid, day: Int) -> Bool {
  Tie.all.any(
    it => it.kid == kid
      and not @unlinked.has(it)
      and @is_asked(kid, it.is_parent, day)
      and @answers.get(it) is some(:no)
  )
}

fn Model.is_skipped(self, kid: Kid, day: Int) -> Bool {
  Tie.all.any(
    it => it.kid == kid
      and not @unlinked.has(it)
      and @is_asked(kid, it.is_parent, day)
      and @skipped.has((Int(it), day))
  )
}

fn Model.can_reach_form(self, tie: Tie) -> Bool {
  not (@gone.has(tie.kid) or @disabled.has(tie.account) or @unlinked.has(tie))
}

fn Model.coming(self) -> List<Int> { sessions.filter(day => day >= @today) }

// Brings the coming sessions up to date, and returns the mail that's due.
fn Model.settle(edit self) -> List<Text> {
  for tie in Tie.all {
    if not @can_reach_form(tie) and @answers.get(tie) is some(:yes) {
      _ = @answers.swap_remove(tie)
    }
  }

  earlier = copy @by_day
  oldest_first = Kid.all.sorted_by(it => (@birth_years[Int(it)], it.month, it.day))
  for day in @coming() {
    register = Kid.all.filter(kid => @is_listed(kid, day))
    var queue = copy earlier[day].queue
    for kid in oldest_first {
      if not (register.has(kid) and @has_consent(kid, day)) or @is_skipped(kid, day) {
        queue.retain(it => it != kid)
      } else if not queue.has(kid) {
        queue.push(kid)
      }
    }

    not_coming = register.filter(kid => @is_skipped(kid, day) and not @is_blocked(kid, day))
    @by_day[day] = Session { register, queue, not_coming, places: @places }
  }

  Tie.all.filter_map(tie => {
    gained = sessions.filter(day => {
      earlier[day].spot_of(tie.kid) is :reserve(_)
        and @by_day[day].lets_in(tie.kid)
        and not @canceled.has(day)
    })

    if gained.is_empty() or not @can_reach_form(tie) { return none }
    some("{tie.account}: {tie.kid.first_name} {gained.map(day => "{day}").join(" ")}")
  })
}

fn Model.check_registers(self) {
  for day, session in @by_day {
    entries = entries_on_march(day)
    shown = entries.map(it => (it.name, it.standing.may_take_part(), it.standing.spot))
    listed = if @canceled.has(day) { [] } else { session.register.sorted_by(it => it.first_name) }
    expect shown
      == listed.map(kid => (Text(kid.first_name), session.lets_in(kid), session.spot_of(kid)))
    expect entries.map(it => it.standing.is_not_coming())
      == listed.map(kid => session.not_coming.has(kid))
  }
}

// Takes the step on the server and in the model. The `ids` are in the order of Kid.
fn Model.take_step(edit self, step: Step, activity_id: Str, ids: [Text]) {
  match step {
    :say(tie, choice) => {
      if not @can_reach_form(tie) { return }
      forms = signed_in(tie.account).send(Server.answers.of_child(ids[Int(tie.kid)]))
      listed_on = @coming().filter(day => @is_listed(tie.kid, day))
      expect forms.size == min(listed_on.size, 1)
      has_a_say = listed_on.any(day => @is_asked(tie.kid, tie.is_parent, day))
      expect (forms.first()?.question is not none) == has_a_say
      if not has_a_say { return }
      say(tie.account, ids[Int(tie.kid)], choice)
      @answers[tie] = choice
    }
    :skip_or_undo(tie, index) => {
      if @disabled.has(tie.account) { return }
      (day, child_id) = (sessions[index], ids[Int(tie.kid)])
      is_allowed = @can_reach_form(tie)
        and day >= @today
        and @is_listed(tie.kid, day)
        and @is_asked(tie.kid, tie.is_parent, day)
      if not is_allowed {
        expect signed_in(tie.account).send(made_up(activity_id, child_id, day)) fails e
          and e.code != "changed_elsewhere"
      } else if toggle(edit @skipped, (Int(tie), day)) {
        expect signed_in(tie.account)
          .send(moving(tie.account, child_id, :undo, day, is_offered: false)) fails _
        skip(tie.account, child_id, day)
      } else {
        undo(tie.account, child_id, day)
      }
    }
    :change_ages(policy) => {
      set_ages(signed_in("admin"), policy.agree, policy.alone)
      @policy = policy
    }
    :change_places(places) => {
      held = @coming().map(day => Kid.all.count(kid => @by_day[day].lets_in(kid)))
      if places is some(wanted) and held.max() is some(lowest) and wanted < lowest {
        expect set_places(activity_id, wanted) fails e and e.message.ends_with(" is {lowest}.")
        return
      }

      set_places(activity_id, places)
      @places = places
    }
    :correct_birth_year(kid, year) => {
      correct_birth_date(ids[Int(kid)], Date.of(year, kid.month, kid.day) else never)
      @birth_years[Int(kid)] = year
    }
    :leave_or_return(kid) => {
      if toggle(edit @gone, kid) { mark_as_left(ids[Int(kid)]) } else { take_back(ids[Int(kid)]) }
    }
    :disable_or_enable(tie) => set_disabled(tie.account, toggle(edit @disabled, Text(tie.account)))
    :unlink_or_relink_bo => {
      if @gone.has(:maya) or @disabled.has("bo") { return }
      if toggle(edit @unlinked, Tie.bo_maya) {
        signed_in("admin").send(unlinking(ids[0], "bo"))
      } else {
        link_parent(ids[0], "bo")
      }
    }
    :cancel_or_restore(index) => {
      day = sessions[index]
      if day >= @today {
        set_canceled(activity_id, [day], toggle(edit @canceled, day))
      }
    }
    :wait_three_days => {
      skip_days(3)
      @today += 3
    }
  }
}

// Everyone in `keen` says yes first, so that there's a queue for the steps to disturb.
fn play_out(band: Band, places: Int?, keen: [Tie], steps: [Step]) {
  play(() => {
    age_range = AgeRange { youngest: band.youngest, oldest: band.oldest }
    ids = set_up(terms: Terms { ..climbing(), age_range }, places: places)
    var model = Model { band, places }
    _ = model.settle()
    for step in keen.map(tie => Step.say(tie, :yes)) + steps {
      since = checkpoint()
      model.take_step(step, ids.activity, [ids.maya, ids.theo, ids.ivy, ids.jon])
      wait(10s)
      expect mail_since(since) == model.settle()
      model.check_registers()
    }
  })
}

test "the queues and their mail agree with a plain model" (
  band: Band,
  places: FewPlaces?,
  steps: Steps,
) with scenarios {
  set_time_limit(5m)
  play_out(band, places, [:cy_ivy, :ann_maya, :own_theo, :di_jon, :bo_theo], steps)
}

test "they agree through a month that has every kind of change" with scenarios {
  set_time_limit(5m)
  play_out(each(Band.all), each(none, some(1), some(2)), Tie.all.reversed(), [
    :wait_three_days, :say(:bo_maya, :no), :change_places(1), :change_places(3),
    :unlink_or_relink_bo, :cancel_or_restore(2), :disable_or_enable(:di_jon), :change_ages(:early),
    :change_places(2), :wait_three_days, :wait_three_days, :disable_or_enable(:di_jon),
    :say(:di_jon, :yes), :correct_birth_year(:ivy, 2016), :change_ages(:late),
    :cancel_or_restore(2), :wait_three_days, :leave_or_return(:theo), :unlink_or_relink_bo,
    :leave_or_return(:theo), :say(:ann_theo, :yes), :correct_birth_year(:jon, 2014),
    :change_places(none),
  ])
}

test "they agree when sessions are skipped, and other things change before the undo"
    with scenarios {
  set_time_limit(5m)
  play_out(each(Band.all), each(none, some(1), some(2)), Tie.all.reversed(), [
    :skip_or_undo(:di_jon, 0), :skip_or_undo(:cy_ivy, 1), :skip_or_undo(:bo_maya, 2),
    :skip_or_undo(:own_theo, 2), :skip_or_undo(:ann_theo, 3), :skip_or_undo(:own_maya, 1),
    :wait_three_days, :skip_or_undo(:di_jon, 0), :say(:ann_maya, :no), :unlink_or_relink_bo,
    :say(:ann_maya, :yes), :change_places(3), :cancel_or_restore(1), :skip_or_undo(:di_jon, 1),
    :change_ages(:early), :skip_or_undo(:ann_maya, 2), :skip_or_undo(:own_maya, 2),
    :leave_or_return(:ivy), :skip_or_undo(:cy_ivy, 1), :leave_or_return(:ivy), :say(:cy_ivy, :yes),
    :skip_or_undo(:cy_ivy, 1), :cancel_or_restore(1), :change_places(none),
    :skip_or_undo(:own_theo, 2),
  ])
}

test "they agree when a skip's maker loses their say and gets it back, before or after its day"
    with scenarios {
  set_time_limit(5m)
  (maker, loss, regain): (Tie, Step, Step) = each(
    (:bo_maya, :unlink_or_relink_bo, :unlink_or_relink_bo),
    (:bo_maya, :disable_or_enable(:bo_maya), :disable_or_enable(:bo_maya)),
    (:bo_theo, :change_ages(:early), :change_ages(:usual)),
    (:own_theo, :change_ages(:late), :change_ages(:usual)),
    (:own_theo, :correct_birth_year(:theo, 2016), :correct_birth_year(:theo, 2014)),
  )

  var steps = [0, 1, 2].map(index => Step.skip_or_undo(maker, index))
  steps.extend([:wait_three_days, loss, :wait_three_days, :wait_three_days, :wait_three_days])
  steps.extend([regain, :skip_or_undo(maker, 2)])
  play_out(:everyone, 1, Tie.all.reversed(), steps)
}
