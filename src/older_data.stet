// Brings what an earlier release saved under today's rules, as the server starts.
import time { Date }
import server/private_rows { Private }
import server/rules
import ./access
import ./state { database, SkipLog, State }

// A session's one skip used to count whoever had made it. Past sessions stay that way, and each
// coming one's skip becomes its maker's own. It's one change, so that the queues take the children
// that it brings in by age.
pub fn upgrade_skips() {
  if older_logs(database.state().value, Clock.now()).is_empty() { return }
  database.change(rules.no_caller(), (db, tx) => give_skips_to_their_makers(edit db, tx.now))
}

// The keys of those for today or later.
fn older_logs(db: State, now: Moment) -> List<(Text, Text, Date)> {
  claim every key in result { key.2 >= db.today(now) }

  viewer = access.registrar(db, now)
  db.skips.all()
    .keys()
    .filter(key => key.2 >= viewer.today and access.skip_log_at(db, viewer, key).skippers is none)
}

fn give_skips_to_their_makers(edit db: State, now: Moment) {
  claim only_adds_skippers(old db, db, (old db).today(now))

  viewer = access.registrar(db, now)
  for key in older_logs(db, now) {
    invariant only_adds_skippers(old db, db, viewer.today)

    log = access.skip_log_at(db, viewer, key)
    db.skips.put(key, Private(key.0, SkipLog { ..log, skippers: log.standing_skips() }))
  }
}

// No past session changes, and no skip is made, undone or taken out of the record.
spec fn only_adds_skippers(before: State, after: State, today: Date) -> Bool {
  identical(after, State { ..before, skips: after.skips })
    and after.skips.has_same_origin(before.skips)
    and every key: (Text, Text, Date) {
      (was, now) = (before.skips.row(key), after.skips.row(key))
      identical(now, was)
        or (key.2 >= today
          and now?.owner == key.0
          and state.has_skippers(now)
          and identical(state.skip_entries_in(now), state.skip_entries_in(was))
          and identical(state.standing_skips_in(now), state.standing_skips_in(was)))
    }
}
