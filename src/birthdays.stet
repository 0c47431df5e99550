// The coming birthdays that change whose answers count, and what each does to the permissions that
// stand today.
import time { Date }
import server/backend { Now, User }
import ../share/ages { Stage, birthday_in }
import ../share/child { Child }
import ../share/consent { Status }
import ../share/listing { Listing }
import ../share/standing { Standing }
import ./access { Viewer }
import ./sheet { Sheet }
import ./state { State }

// `was` is the status on the eve of the birthday, and `becomes` is that of the next session.
pub data Effect { key activity_id: Text, title: Text, was: Status, becomes: Standing }

pub data Birthday {
  child_id: Text,
  name: Text,
  day: Date,
  age: Int,
  stage: Stage,
  has_account: Bool,
  effects: List<Effect>,
  ends_a_permission: Bool,
}

// This has all those in the next year, and any later one that affects an activity.
export query coming(user: User, db: State, now: Now) -> List<Birthday> {
  viewer = access.viewer(db, user, now)
  activities = access.coming_activities(db, viewer)
  members = access.children(db, viewer).filter(it => it.membership is :member(_))
  var found = members.flat_map(subject => birthdays_of(db, viewer, subject, activities))
  found.retain(it => not it.effects.is_empty() or viewer.today.months_until(it.day) < 12)
  found.sorted_by(it => it.day)
}

fn birthdays_of(
  db: State,
  viewer: Viewer,
  subject: Child,
  activities: [Listing],
) -> List<Birthday> {
  (club_ages, born) = (db.ages_on(viewer.today), subject.details.born)
  var found = List<Birthday>()
  for age in Set.of([club_ages.agree, club_ages.alone]) {
    day = birthday_in(born, Int(born.year) + age) else continue
    if day <= viewer.today { continue }
    effects =
      activities.filter_map(activity => effect_of(db, day, Sheet(db, viewer, subject, activity)))
    found.push(Birthday {
      child_id: subject.id,
      name: subject.details.name,
      day,
      age,
      stage: club_ages.stage_at(age),
      has_account: db.has_own_account(subject.id),
      ends_a_permission: effects.any(effect => effect.was is :allowed),
      effects,
    })
  }

  found
}

// Returns none if the birthday makes no difference, or the activity is over by then.
fn effect_of(db: State, birthday: Date, record: Sheet) -> Effect? {
  next_session = try record.activity.sessions_from(birthday).first()
  was = record.standing_on(db, try birthday.plus_days(-1)).status
  if record.standing_on(db, birthday).status == was { return none }
  Effect {
    activity_id: record.activity.id,
    title: record.activity.terms.title,
    was,
    becomes: record.standing_on(db, next_session),
  }
}
