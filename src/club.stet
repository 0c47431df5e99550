// The club's name, its time zone and its two ages.
import calls { Edit }
import time { Date }
import tzdata
import server/backend { Now, Staff, Tx }
import ../share/ages { Ages }
import ./state { AgeChange, Club, State }

pub type ClubName = state.ClubName

pub data Settings { name: ClubName, time_zone: Text, ages: Ages }

fn current(db: State, now: Moment) -> Settings {
  Settings { name: db.club.name, time_zone: db.club.time_zone, ages: db.ages_on(db.today(now)) }
}

export query settings(_: Staff, db: State, now: Now) -> Settings { current(db, now) }

export query time_zones(_: Staff) -> List<Text> { tzdata.names() }

export mutation update(_: Staff, edit db: State, edit tx: Tx, change: Edit<Settings>) -> Settings {
  wanted = change.over(current(db, tx.now))
  if tzdata.load(wanted.time_zone) is none {
    fail calls.invalid("Choose a time zone from the list.", field: "time_zone")
  }

  date_reached = latest_date(db, tx.now)
  db.club = Club { name: wanted.name, time_zone: wanted.time_zone, date_reached }

  // This comes second, since a new time zone may change today's date.
  latest = AgeChange { since: db.today(tx.now), ages: wanted.ages }
  check_spares_past_sessions(db, latest, date_reached)
  db.age_changes.insert(tx.new_id(), latest)
  wanted
}

// No zone puts the date back by over two days, so a date beyond that came from a wrong clock.
fn latest_date(db: State, now: Moment) -> Date {
  today = db.today(now)
  saved = db.club.date_reached else today
  if 0 < saved.day_number() - today.day_number() <= 2 { saved } else { today }
}

// Otherwise a leader could put the date back by a new time zone, and change yesterday's ages.
fn check_spares_past_sessions(db: State, change: AgeChange, date_reached: Date) {
  sessions = db.activities.all().values().flat_map(it => it.terms.schedule.days())
  if sessions.any(day => change.since <= day < date_reached and db.ages_on(day) != change.ages) {
    fail calls.invalid(
      "In this time zone, that would change the ages for a day that has already ended. Try again tomorrow."
    )
  }
}
