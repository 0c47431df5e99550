// Who may take part in each session. A leader's register has every child, and anyone else's has
// just their own.
import time { Date }
import server/backend { Now, User }
import ../share/listing { Listing }
import ../share/queue { Places }
import ../share/standing { Standing }
import ../share/terms { Terms }
import ./access { Viewer }
import ./facts { Occasion }
import ./sheet { Sheet }
import ./state { State }

pub data Entry { child_id: Text, name: Text, standing: Standing }

// Those who are `allowed` may take part. The `reserves` have complete consent, but no place. A
// child who is skipping the session is `not_coming`, unless they're `blocked`.
pub data Tally { allowed: Int, reserves: Int, waiting: Int, not_coming: Int, blocked: Int }

// A session that's canceled has no entries. `places` is that day's limit.
pub data Register { activity: Listing, places: Places?, entries: List<Entry>, tally: Tally }

pub data Day { date: Date, registers: List<Register> }

// Without a date, this gives today's.
export query of_day(user: User, db: State, now: Now, date: Date?) -> Day {
  spec caller = access.viewer(db, user, now)

  // Each register is of an activity that runs that day, and has what the saved rows call for.
  claim if succeeds {
    result.date == (date else caller.today)
      and every register in result.registers { register.is_right(db, caller, result.date) }
  }

  // No activity that runs that day is left out.
  claim if succeeds and facts.may_see_activities(db, caller) {
    every id: Text {
      if db.activities.row(id) is some(saved) and saved.terms.schedule.runs_on(result.date) {
        any register in result.registers { register.activity.id == id }
      }
    }
  }

  viewer = access.viewer(db, user, now)
  day = date else viewer.today
  running = running_on(access.activities(db, viewer), day)
  Day { date: day, registers: running.map(activity => register_on(db, viewer, activity, day)) }
}

// The earliest in the day comes first.
fn running_on(activities: [Listing], day: Date) -> List<Listing> {
  claim every it in result { activities.has(it) and it.terms.schedule.runs_on(day) }
  claim every it in activities {
    if it.terms.schedule.runs_on(day) { result.has(it) }
  }

  running = activities.filter(it => it.terms.schedule.days().has(day))
  running.sorted_by(it => it.terms.schedule.starts)
}

fn register_on(db: State, viewer: Viewer, activity: Listing, day: Date) -> Register {
  claim if succeeds {
    identical(result.activity, activity)
      and are_entries_for(result.entries, db, viewer, activity, day)
      and result.tally.counts(result.entries)
      and result.fits_its_places(db, day)
  }

  entries = entries_on(db, sheets_for(db, viewer, activity), day)
  proof entries_fit(db, viewer, activity, day, entries)
  places = db.queues.read((activity.id, day), queue => queue.places)
  Register { activity, places, tally: tally_of(entries), entries }
}

pub data SessionTally { day: Date, tally: Tally }

// This has every session of the activity, even one that's past or canceled.
export query of_activity(user: User, db: State, now: Now, id: Text) -> List<SessionTally> {
  spec caller = access.viewer(db, user, now)
  claim if succeeds {
    every session in result { session.tally.is_right(db, caller, id, session.day) }
  }

  viewer = access.viewer(db, user, now)
  activity = access.activity(db, viewer, id)
  sheets = sheets_for(db, viewer, activity)
  activity.terms.schedule.days()
    .map(day => SessionTally { day, tally: tally_of(entries_on(db, sheets, day)) })
}

pub data NextSession { key activity_id: Text, terms: Terms, day: Date, tally: Tally }

// The next session of each activity, with the soonest first.
export query next_sessions(user: User, db: State, now: Now) -> List<NextSession> {
  spec caller = access.viewer(db, user, now)
  claim if succeeds {
    every session in result {
      session.tally.is_right(db, caller, session.activity_id, session.day)
    }
  }

  viewer = access.viewer(db, user, now)
  sessions = access.activities(db, viewer).filter_map(activity => {
    day = try activity.sessions_from(viewer.today).first()
    tally = register_on(db, viewer, activity, day).tally
    some(NextSession { activity_id: activity.id, terms: activity.terms, day, tally })
  })

  sessions.sorted_by(it => (it.day, it.terms.schedule.starts))
}

pub fn sheets_for(db: State, viewer: Viewer, activity: Listing) -> List<Sheet> {
  claim if succeeds { are_sheets_for(result, db, viewer, activity) }

  access.children(db, viewer).map(subject => Sheet(db, viewer, subject, activity))
}

fn entries_on(db: State, sheets: [Sheet], day: Date) -> List<Entry> {
  claim every viewer: Viewer {
    every activity: Listing {
      if are_sheets_for(sheets, db, viewer, activity) {
        are_entries_for(result, db, viewer, activity, day)
      }
    }
  }

  expected = sheets.filter(it => it.is_on_register(db, day) and not it.activity.canceled.has(day))
  prove if sheets.map(it => it.child).all_distinct(it => it.id) {
    expected.all_distinct(it => it.child.id)
  }

  entries = expected.map(it => Entry {
    child_id: it.child.id,
    name: it.child.details.name,
    standing: it.standing_on(db, day),
  })

  prove every it in expected {
    any entry in entries { entry.child_id == it.child.id }
  }

  prove if expected.all_distinct(it => it.child.id) {
    entries.all_distinct(entry => entry.child_id)
  }

  entries
}

fn tally_of(entries: [Entry]) -> Tally {
  Tally {
    allowed: entries.count(entry => entry.standing.may_take_part()),
    reserves: entries.count(entry => entry.standing.spot is :reserve(_)),
    waiting: entries.count(entry => entry.standing.is_waiting()),
    not_coming: entries.count(entry => entry.standing.is_not_coming()),
    blocked: entries.count(entry => entry.standing.status is :blocked),
  }
}

// ## What a register has to be

spec fn Register.is_right(self, db: State, viewer: Viewer, day: Date) -> Bool {
  facts.is_saved_activity(db, @activity)
    and @activity.terms.schedule.runs_on(day)
    and are_entries_for(@entries, db, viewer, @activity, day)
    and @tally.counts(@entries)
    and @fits_its_places(db, day)
}

// No more children may take part than the session has places.
spec fn Register.fits_its_places(self, db: State, day: Date) -> Bool {
  @places == db.queues.row((@activity.id, day))?.places
    and (@places is not some(limit) or @tally.allowed <= limit)
}

proof fn entries_fit(db: State, viewer: Viewer, activity: Listing, day: Date, entries: [Entry]) {
  require are_entries_for(entries, db, viewer, activity, day)
  claim if db.queues.row((activity.id, day)) is some(saved) {
    entries.count(entry => entry.standing.may_take_part()) <= saved.places
  }

  saved = db.queues.row((activity.id, day)) else return
  let_in = entries.filter(entry => entry.standing.may_take_part())
  prove let_in.all_distinct(entry => entry.child_id)
  prove every entry in let_in { saved.holders().has(entry.child_id) }
  pigeonhole(let_in, entry => entry.child_id, saved.holders())
}

// There's one entry for each child who is expected, and no other.
spec fn are_entries_for(
  entries: [Entry],
  db: State,
  viewer: Viewer,
  activity: Listing,
  day: Date,
) -> Bool {
  (every entry in entries {
    is_expected(db, viewer, entry.child_id, activity, day)
      and entry.is_right(db, activity.id, day, viewer.today)
  })
    and (every id: Text {
      if is_expected(db, viewer, id, activity, day) {
        any entry in entries { entry.child_id == id }
      }
    })
    and entries.all_distinct(entry => entry.child_id)
}

spec fn is_expected(
  db: State,
  viewer: Viewer,
  child_id: Str,
  activity: Listing,
  day: Date,
) -> Bool {
  facts.may_see(db, viewer, child_id)
    and facts.saved_child(db, child_id) is some(subject)
    and facts.is_on_register(db, activity.terms.age_range, subject, day, viewer.today)
    and not activity.canceled.has(day)
}

spec fn Entry.is_right(self, db: State, activity_id: Str, day: Date, today: Date) -> Bool {
  subject = facts.saved_child(db, @child_id) else return false
  @name == subject.details.name
    and Occasion { activity_id, child: subject, day, today }.has_standing(db, @standing)
}

spec fn Tally.counts(self, entries: [Entry]) -> Bool {
  @allowed == entries.count(entry => entry.standing.may_take_part())
    and @reserves == entries.count(entry => entry.standing.spot is :reserve(_))
    and @waiting == entries.count(
      entry => entry.standing.status is :waiting and entry.standing.skipped_by is none
    )
    and @not_coming == entries.count(
      entry => entry.standing.status is not :blocked and entry.standing.skipped_by is not none
    )
    and @blocked == entries.count(entry => entry.standing.status is :blocked)
}

// It counts the entries that the session's register has to have.
spec fn Tally.is_right(self, db: State, viewer: Viewer, activity_id: Str, day: Date) -> Bool {
  any activity: Listing {
    activity.id == activity_id
      and facts.is_saved_activity(db, activity)
      and any entries: List<Entry> {
        are_entries_for(entries, db, viewer, activity, day) and @counts(entries)
      }
  }
}

spec fn are_sheets_for(sheets: [Sheet], db: State, viewer: Viewer, activity: Listing) -> Bool {
  facts.are_visible_children(sheets.map(it => it.child), db, viewer) and every it in sheets {
    identical(it.activity, activity) and it.is_from(db, viewer.today)
  }
}
