// Who may take part in each session. A leader's register has every child, and anyone else's has
// just their own.
import time { Date }
import server/backend { Now, User }
import ../share/consent { Status }
import ../share/listing { Listing }
import ../share/standing { Standing }
import ../share/terms { Terms }
import ./access { Viewer }
import ./sheet { Sheet }
import ./state { State }

pub data Entry { child_id: Text, name: Text, standing: Standing }
pub data Tally { allowed: Int, waiting: Int, blocked: Int }

// A session that's canceled has no entries.
pub data Register { activity: Listing, entries: List<Entry>, tally: Tally }

pub data Day { date: Date, registers: List<Register> }

// Without a date, this gives today's.
export query of_day(user: User, db: State, now: Now, date: Date?) -> Day {
  viewer = access.viewer(db, user, now)
  day = date else viewer.today
  running = access.activities(db, viewer).filter(it => it.terms.schedule.days().has(day))
  registers = running.sorted_by(it => it.terms.schedule.starts).map(activity => {
    entries = entries_on(db, sheets_for(db, viewer, activity), day)
    Register { activity, tally: tally_of(entries), entries }
  })

  Day { date: day, registers }
}

pub data SessionTally { day: Date, tally: Tally }

// This has every session of the activity, even one that's past or canceled.
export query of_activity(user: User, db: State, now: Now, id: Text) -> List<SessionTally> {
  viewer = access.viewer(db, user, now)
  activity = access.activity(db, viewer, id)
  sheets = sheets_for(db, viewer, activity)
  activity.terms.schedule.days()
    .map(day => SessionTally { day, tally: tally_of(entries_on(db, sheets, day)) })
}

pub data NextSession { key activity_id: Text, terms: Terms, day: Date, tally: Tally }

// The next session of each activity, with the soonest first.
export query next_sessions(user: User, db: State, now: Now) -> List<NextSession> {
  viewer = access.viewer(db, user, now)
  sessions = access.activities(db, viewer).filter_map(activity => {
    day = try activity.sessions_from(viewer.today).first()
    tally = tally_of(entries_on(db, sheets_for(db, viewer, activity), day))
    some(NextSession { activity_id: activity.id, terms: activity.terms, day, tally })
  })

  sessions.sorted_by(it => (it.day, it.terms.schedule.starts))
}

pub fn sheets_for(db: State, viewer: Viewer, activity: Listing) -> List<Sheet> {
  access.children(db, viewer).map(subject => Sheet(db, viewer, subject, activity))
}

fn entries_on(db: State, sheets: [Sheet], day: Date) -> List<Entry> {
  expected = sheets.filter(it => it.child.is_member_on(day) and not it.activity.canceled.has(day))
  expected.map(it => Entry {
    child_id: it.child.id,
    name: it.child.details.name,
    standing: it.standing_on(db, day),
  })
}

fn tally_of(entries: [Entry]) -> Tally {
  Tally {
    allowed: count(entries, :allowed),
    waiting: count(entries, :waiting),
    blocked: count(entries, :blocked),
  }
}

fn count(entries: [Entry], status: Status) -> Int {
  entries.count(entry => entry.standing.status == status)
}
