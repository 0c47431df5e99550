// The coming birthdays that change whose answers count, and what each does to the permissions that
// stand today.
part proofs/birthdays

import time { Date }
import server/backend { Now, User }
import ../share/ages { Age, Ages, Stage, age_on, birthday_in }
import ../share/child { Child }
import ../share/consent { Status }
import ../share/listing { Listing }
import ../share/standing { Facts, Standing }
import ./access { Viewer }
import ./facts { Occasion }
import ./sheet { Sheet }
import ./state { State }

// `was` is the status on the eve of the birthday, and `becomes` is that of the next session.
pub data Effect { key activity_id: Text, title: Text, was: Status, becomes: Standing }

pub data Birthday {
  child_id: Text,
  name: Text,
  day: Date,
  age: Int,
  stage: Stage,
  has_account: Bool,
  effects: List<Effect>,
  ends_a_permission: Bool,
}

// This has all those in the next year, and any later one that affects an activity.
export query coming(user: User, db: State, now: Now) -> List<Birthday> {
  spec caller = access.viewer(db, user, now)

  // Each is a coming birthday, and is flagged exactly when a permission lapses on it.
  claim if succeeds {
    every it in result { it.is_right_for(db, caller) }
  }

  // No permission lapses on a coming day, birthday or not, unless the list has that day.
  claim if succeeds and ages_are_settled(db, caller.today) { has_every_lapse(result, db, caller) }

  viewer = access.viewer(db, user, now)
  activities = access.coming_activities(db, viewer)
  members = access.children(db, viewer).filter(it => it.membership is :member(_))

  all = birthdays_among(db, viewer, members, activities)
  listed = worth_listing(all, viewer.today)
  proof every_lapse_is_listed(db, viewer, all, listed)
  listed
}

fn worth_listing(all: [Birthday], today: Date) -> List<Birthday> {
  claim every it in result { all.has(it) }
  claim every it in all {
    if not it.effects.is_empty() { result.has(it) }
  }

  found = all.filter(it => not it.effects.is_empty() or today.months_until(it.day) < 12)
  found.sorted_by(it => it.day)
}

fn birthdays_among(
  db: State,
  viewer: Viewer,
  members: [Child],
  activities: [Listing],
) -> List<Birthday> {
  proved require every subject in members {
    is_visible_member(db, viewer, subject) and is_in_view(db, viewer, subject, activities)
  }

  claim every it in result { it.is_right_for(db, viewer) }
  claim every subject in members { has_both_birthdays(result, db, subject, viewer.today) }

  var found = List<Birthday>()
  for done, subject in members {
    invariant every earlier in members[..done] {
      has_both_birthdays(found, db, earlier, viewer.today)
    }

    found.append(birthdays_of(db, viewer, subject, activities))
  }

  found
}

fn birthdays_of(
  db: State,
  viewer: Viewer,
  subject: Child,
  activities: [Listing],
) -> List<Birthday> {
  proved require is_visible_member(db, viewer, subject)
    and is_in_view(db, viewer, subject, activities)
  claim every it in result { it.is_right_for(db, viewer) }
  claim has_both_birthdays(result, db, subject, viewer.today)

  Ages { agree, alone } = db.ages_on(viewer.today)
  var found = List<Birthday>()
  if birthday_at(db, viewer, subject, activities, agree) is some(first) { found.push(first) }
  if alone != agree and birthday_at(db, viewer, subject, activities, alone) is some(second) {
    found.push(second)
  }

  found
}

// Returns none if the child has already reached this age.
fn birthday_at(
  db: State,
  viewer: Viewer,
  subject: Child,
  activities: [Listing],
  age: Age,
) -> Birthday? {
  claim every day: Date {
    (result?.day == day) == (day > viewer.today and turns(subject, age, day))
  }

  claim if is_in_view(db, viewer, subject, activities) and result is some(it) {
    it.is_right(db, subject, viewer.today)
  }

  born = subject.details.born
  day = try birthday_in(born, Int(born.year) + age)
  if day <= viewer.today { return none }
  effects = activities.filter_map(activity => effect_of(db, viewer, subject, activity, day))
  Birthday {
    child_id: subject.id,
    name: subject.details.name,
    day,
    age,
    stage: db.ages_on(viewer.today).stage_at(age),
    has_account: db.has_own_account(subject.id),
    ends_a_permission: effects.any(effect => effect.was is :allowed),
    effects,
  }
}

// Returns none if the birthday makes no difference, or the child has no session left by then.
fn effect_of(
  db: State,
  viewer: Viewer,
  subject: Child,
  activity: Listing,
  birthday: Date,
) -> Effect? {
  claim if result is some(effect) { effect.activity_id == activity.id }
  claim if facts.may_see(db, viewer, subject.id) and facts.is_saved_activity(db, activity) {
    (result?.was is some(:allowed)) == lapses(db, activity.id, subject, birthday, viewer.today)
  }

  next_session = try activity.sessions_from(birthday)
    .first_where(day => activity.terms.age_range.has(age_on(subject.details.born, day)))
  sheet = Sheet(db, viewer, subject, activity)
  was = sheet.standing_on(db, try birthday.plus_days(-1)).status
  if sheet.standing_on(db, birthday).status == was { return none }
  Effect {
    activity_id: activity.id,
    title: activity.terms.title,
    was,
    becomes: sheet.standing_on(db, next_session),
  }
}

// ## What the list has to be

// What a register for `day` has to say.
spec fn status_on(db: State, activity_id: Str, subject: Child, day: Date, today: Date) -> Status {
  Occasion { activity_id, child: subject, day, today }.facts(db).status()
}

// A permission lapses on the first day that it's incomplete, if a session is still to come.
spec fn lapses(db: State, activity_id: Str, subject: Child, day: Date, today: Date) -> Bool {
  day.plus_days(-1) is some(eve)
    and status_on(db, activity_id, subject, eve, today) is :allowed
    and status_on(db, activity_id, subject, day, today) is not :allowed
    and any session: Date {
      session >= day and has_session(db, activity_id, subject, session)
    }
}

// Whether a session goes ahead on this coming day, and the child is in range for it.
spec fn has_session(db: State, activity_id: Str, subject: Child, day: Date) -> Bool {
  facts.goes_ahead(db, activity_id, day)
    and db.activities.row(activity_id) is some(saved)
    and facts.is_in_range(saved.terms.age_range, subject.details.born, day)
}

spec fn turns(subject: Child, age: Int, day: Date) -> Bool {
  day.year == subject.details.born.year + age and birthday_in(subject.details.born, day.year) == day
}

// It's a coming birthday of this child's, and it warns of just the permissions that lapse then.
spec fn Birthday.is_right(self, db: State, subject: Child, today: Date) -> Bool {
  @child_id == subject.id
    and @day > today
    and turns(subject, @age, @day)
    and (every id: Text { @warns_of(id) == lapses(db, id, subject, @day, today) })
    and @ends_a_permission == any effect in @effects { effect.was is :allowed }
}

spec fn Birthday.warns_of(self, activity_id: Str) -> Bool {
  any effect in @effects { effect.activity_id == activity_id and effect.was is :allowed }
}

spec fn is_in_view(db: State, viewer: Viewer, subject: Child, activities: [Listing]) -> Bool {
  facts.may_see(db, viewer, subject.id)
    and facts.has_coming_activities(activities, db, viewer.today)
}

spec fn is_visible_member(db: State, viewer: Viewer, subject: Child) -> Bool {
  facts.saved_child(db, subject.id) == subject
    and subject.membership is :member(_)
    and facts.may_see(db, viewer, subject.id)
}

spec fn Birthday.is_right_for(self, db: State, viewer: Viewer) -> Bool {
  opaque

  subject = facts.saved_child(db, @child_id) else return false
  is_visible_member(db, viewer, subject) and @is_right(db, subject, viewer.today)
}

// Each change of the ages is dated the day that it's made, so this holds unless the clock goes
// back.
spec fn ages_are_settled(db: State, today: Date) -> Bool {
  every day: Date {
    if day >= today { db.ages_in_force(day) == db.ages_in_force(today) }
  }
}

spec fn has_every_lapse(list: [Birthday], db: State, viewer: Viewer) -> Bool {
  every subject: Child {
    every activity_id: Text {
      every day: Date {
        if is_visible_member(db, viewer, subject)
            and day > viewer.today
            and lapses(db, activity_id, subject, day, viewer.today) {
          any it in list { it.child_id == subject.id and it.day == day }
        }
      }
    }
  }
}

// Nobody is turned away unwarned. If a child may take part today but not at a coming session, the
// permission lapses in between, and so it's on the list.
pub proof fn no_surprise_at_the_door(
  db: State,
  activity_id: Text,
  subject: Child,
  session: Date,
  today: Date,
) {
  require ages_are_settled(db, today),
    session > today,
    has_session(db, activity_id, subject, session)
  require status_on(db, activity_id, subject, today, today) is :allowed
  require status_on(db, activity_id, subject, session, today) is not :allowed
  claim any day: Date {
    today < day and day <= session and lapses(db, activity_id, subject, day, today)
  }

  (born, agree) = (subject.details.born, db.ages_in_force(today).agree)
  present = Occasion { activity_id, child: subject, day: today, today }
  only_the_age_changes(db, present, session)
  prove age_on(born, today) < agree and age_on(born, session) >= agree
  day = birthday_in(born, Int(born.year) + agree) else return
  ages.age_changes_on_the_birthday(born, agree, today)
  ages.age_changes_on_the_birthday(born, agree, session)
  time.epoch_day_is_monotonic(today, day)
  time.epoch_day_round_trip(today)
  eve = day.plus_days(-1) else return
  ages.nothing_follows_the_eve(day, eve, eve)
  ages.age_changes_on_the_birthday(born, agree, eve)
  ages.age_changes_on_the_birthday(born, agree, day)
  only_the_age_changes(db, present, eve)
  only_the_age_changes(db, present, day)
  prove lapses(db, activity_id, subject, day, today)
}

// A warning is never a false alarm. After a lapse, today's answers allow no later session.
pub proof fn a_lapse_lasts(
  db: State,
  activity_id: Text,
  subject: Child,
  day: Date,
  session: Date,
  today: Date,
) {
  require ages_are_settled(db, today), today < day, day <= session
  require lapses(db, activity_id, subject, day, today)
  claim status_on(db, activity_id, subject, session, today) is not :allowed

  eve = day.plus_days(-1) else return
  ages.nothing_follows_the_eve(day, eve, today)
  ages.nothing_follows_the_eve(day, eve, eve)
  only_the_age_changes(db, Occasion { activity_id, child: subject, day, today }, eve)
  only_the_age_changes(db, Occasion { activity_id, child: subject, day, today }, session)
}
