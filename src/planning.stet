// What leaders do to the list of activities.
import calls { Edit, Seen }
import time { Date }
import server/backend { Now, Staff, Tx, User }
import ../share/listing { Listing }
import ../share/queue { Places }
import ../share/terms { Paragraph, Terms }
import ./access { Viewer }
import ./facts
import ./registers { sheets_for }
import ./state { Activity, State }

export mutation add(
  _: Staff,
  edit db: State,
  edit tx: Tx,
  terms: Terms,
  places: Places? = none,
) -> Text {
  check_first_day(terms, db.today(tx.now))
  id = tx.new_id()
  db.activities.insert(id, Activity { terms, places })
  id
}

fn check_first_day(terms: Terms, today: Date) {
  if terms.schedule.first_day < today {
    fail calls.invalid("That date has already passed.", field: "schedule.first_day")
  }
}

fn row_for(saved: Listing) -> Activity {
  Listing { terms, notice, canceled, places, .. } = saved
  Activity { terms, notice, canceled, places }
}

// Returns an activity that may still be edited or deleted.
fn unanswered(db: State, viewer: Viewer, id: Str) -> Listing {
  saved = access.activity(db, viewer, id)
  if not saved.may_edit {
    fail calls.forbidden(
      "Someone has already answered, so this activity is fixed. Cancel it and list a new one instead."
    )
  }

  saved
}

export query to_edit(staff: Staff, db: State, now: Now, id: Text) -> Listing {
  unanswered(db, access.viewer(db, User.of_staff(staff), now), id)
}

export mutation update(
  _: Staff,
  edit db: State,
  edit tx: Tx,
  id: Text,
  change: Edit<Terms>,
) -> Terms {
  viewer = access.writer(db, tx)
  saved = unanswered(db, viewer, id)
  terms = change.over(saved.terms)
  if terms.schedule.first_day != saved.terms.schedule.first_day {
    check_first_day(terms, viewer.today)
  }

  days = terms.schedule.days()
  canceled = saved.canceled.filter(day => days.has(day))
  db.activities.put(id, Activity { ..row_for(saved), terms, canceled })
  terms
}

export mutation set_notice(
  _: Staff,
  edit db: State,
  edit tx: Tx,
  id: Text,
  change: Edit<Paragraph>,
) -> Paragraph {
  saved = access.activity(db, access.writer(db, tx), id)
  notice = change.over(saved.notice)
  db.activities.put(id, Activity { ..row_for(saved), notice })
  notice
}

// Sets, changes or removes the limit, from today on.
export mutation set_places(
  _: Staff,
  edit db: State,
  edit tx: Tx,
  id: Text,
  change: Edit<Places?>,
) -> Places? {
  viewer = access.writer(db, tx)
  saved = access.activity(db, viewer, id)
  places = change.over(saved.places)
  if places is some(wanted) { check_keeps_places(db, viewer, saved, wanted) }
  db.activities.put(id, Activity { ..row_for(saved), places })
  places
}

// A canceled session counts too, since it may be restored.
fn check_keeps_places(db: State, viewer: Viewer, activity: Listing, wanted: Places) {
  sheets = sheets_for(db, viewer, activity)
  held = activity.days_from(viewer.today).map(
    day => sheets.count(
      it => it.is_on_register(db, day) and it.standing_on(db, day).may_take_part()
    )
  )
  lowest = held.max() else return
  if wanted >= lowest { return }
  fail calls.invalid(
    if Places.of(lowest) is none {
      "That would take a place from a child. {lowest} have one in a session, so no limit can be set."
    } else {
      "That would take a place from a child. The lowest that you can set is {lowest}."
    }
  )
}

// Cancels some sessions, or puts them back on.
export mutation set_canceled(
  _: Staff,
  edit db: State,
  edit tx: Tx,
  id: Text,
  days: List<Date>,
  is_canceled: Bool,
) {
  viewer = access.writer(db, tx)
  saved = access.activity(db, viewer, id)
  sessions = saved.terms.schedule.days()
  for done, day in days {
    invariant every earlier in days[..done] { earlier >= viewer.today }

    check_is_coming(day, sessions, viewer.today)
  }

  canceled =
    sessions.filter(day => if days.has(day) { is_canceled } else { saved.canceled.has(day) })
  prove every day in sessions {
    if day < viewer.today { canceled.has(day) == saved.canceled.has(day) }
  }

  db.activities.put(id, Activity { ..row_for(saved), canceled })
  prove every day: Date {
    if day < viewer.today {
      facts.goes_ahead(db, id, day) == facts.goes_ahead(old db, id, day)
    }
  }
}

// Refuses a day that isn't one of an activity's sessions, or that has passed.
pub fn check_is_coming(day: Date, sessions: [Date], today: Date) {
  if not sessions.has(day) {
    fail calls.invalid("This activity has no session on that date.")
  }

  if day < today {
    fail calls.invalid("That session's date has already passed.")
  }
}

export mutation remove(_: Staff, edit db: State, edit tx: Tx, seen: Seen<Listing>) {
  id = seen.value.id
  seen.check_unchanged(unanswered(db, access.writer(db, tx), id))
  db.activities.remove(id)
  db.reminded_on.remove(id)
  _ = db.queues.remove_range(:under(id))
}
