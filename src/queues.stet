// Keeps each session's queue in step with who has complete consent and no skip. This runs as part
// of every change, so a child joins or leaves whatever brought that about.
part proofs/queues

import time { Date }
import server/store
import ../share/child { Child }
import ../share/consent { Choice, Seat }
import ../share/listing { Listing }
import ../share/queue { Places, Queue }
import ./access { Viewer }
import ./facts { Occasion }
import ./proofs/past_days
import ./sheet { Sheet }
import ./state { State }

pub type Queues = store.Table<(Text, Date), Queue>

// Returns the queues as they have to be after a change. Those of days that have ended are left
// alone.
pub fn settled(before: State, after: State, now: Moment) -> Queues {
  spec today = after.today(now)
  claim has_same_past(result, after.queues, today)
  claim keeps_turns(result, after.queues)
  claim if is_unsettled_change(before, after, today) {
    are_settled(result, State { ..after, queues: result }, today)
  }

  viewer = access.registrar(after, now)
  var queues = copy after.queues
  ids = after.activities.all().keys()
  for done, id in ids {
    invariant has_same_past(queues, after.queues, viewer.today)
      and keeps_turns(queues, after.queues)
    invariant every key: (Text, Date) {
      if not ids[..done].has(key.0) { identical(queues.row(key), after.queues.row(key)) }
    }

    invariant if is_unsettled_change(before, after, viewer.today) {
      every key: (Text, Date) {
        if ids[..done].has(key.0) and key.1 >= viewer.today {
          is_right(queues.row(key), after, key, viewer.today)
        }
      }
    }

    settle_activity(edit queues, before, after, viewer, id) catch _ {
      panic("the registrar sees every activity and child")
    }
  }

  proof saving_keeps_them_settled(after, State { ..after, queues }, viewer.today)
  queues
}

fn settle_activity(edit queues: Queues, before: State, after: State, viewer: Viewer, id: Text) {
  proved require viewer.is_leader
  proved require every day: Date {
    identical(queues.row((id, day)), after.queues.row((id, day)))
  }

  claim every key: (Text, Date) {
    if key.0 != id or key.1 < viewer.today { identical(queues.row(key), (old queues).row(key)) }
  }

  claim if keeps_turns(old queues, after.queues) { keeps_turns(queues, after.queues) }
  claim if succeeds and is_unsettled_change(before, after, viewer.today) {
    every day: Date {
      if day >= viewer.today {
        is_right(queues.row((id, day)), after, (id, day), viewer.today)
      }
    }
  }

  is_changed = is_replanned(before, after, id)
  if not is_changed and after.activities.read(id, it => it.places is none) == true { return }
  activity = access.activity(after, viewer, id)
  days = if activity.places is none { List<Date>() } else { activity.days_from(viewer.today) }
  if is_changed { drop_others(edit queues, id, days, viewer.today) }
  places = activity.places else return
  if days.is_empty() { return }

  sheets = affected_sheets(before, after, viewer, activity)
  if sheets.is_empty() and not is_changed {
    prove if is_unsettled_change(before, after, viewer.today) {
      every day in days {
        is_right(after.queues.row((id, day)), after, (id, day), viewer.today)
      }
    } by {
      nothing_to_settle(before, after, id, viewer.today)
    }

    return
  }

  spec dropped = copy queues
  for done, day in days {
    invariant if keeps_turns(old queues, after.queues) { keeps_turns(queues, after.queues) }
    invariant every key: (Text, Date) {
      if key.0 != id or not days[..done].has(key.1) { identical(queues.row(key), dropped.row(key)) }
    }

    invariant if is_unsettled_change(before, after, viewer.today) {
      every earlier in days[..done] {
        is_right(queues.row((id, earlier)), after, (id, earlier), viewer.today)
      }
    }

    former = after.queues.get((id, day)) else Queue { places }
    queue = settled_on(after, former, places, sheets, day)
    proof requeued_is_right(before, after, activity, sheets, former, queue, day, viewer.today)
    if queues.read((id, day), it => it == queue) != true { queues.put((id, day), queue) }
  }
}

// Removes an activity's coming queues, except on these days.
fn drop_others(edit queues: Queues, activity_id: Text, days: [Date], today: Date) {
  claim every key: (Text, Date) {
    if key.0 == activity_id and key.1 >= today and not days.has(key.1) {
      queues.row(key) is none
    } else {
      identical(queues.row(key), (old queues).row(key))
    }
  }

  keys = queues.keys_in(:under(activity_id))
  for done, key in keys {
    invariant every other: (Text, Date) {
      if keys[..done].has(other) and other.1 >= today and not days.has(other.1) {
        queues.row(other) is none
      } else {
        identical(queues.row(other), (old queues).row(other))
      }
    }

    if key.1 >= today and not days.has(key.1) { queues.remove(key) }
  }
}

// The older child comes first, and then whoever was registered first.
fn affected_sheets(before: State, after: State, viewer: Viewer, activity: Listing) -> List<Sheet> {
  proved require viewer.is_leader
  claim if succeeds and is_one_change(before, after) {
    are_affected_sheets(result, before, after, activity, viewer.today)
  }

  affects_everyone = is_replanned(before, after, activity.id) or changes_ages(before, after)
  ids = after.children.all()
    .keys()
    .filter(id => affects_everyone or affects_child(before, after, activity.id, id))
  subjects = ids.map(id => access.child(after, viewer, id))
  prove ids.all_distinct(id => id)
  prove subjects.all_distinct(it => it.id)
  in_order = subjects.sorted_by(it => (it.details.born, it.id[..]))
  prove in_order.all_distinct(it => it.id)
  prove every id in ids { in_order.any(it => it.id == id) }
  sheets = in_order.map(it => Sheet(after, viewer, it, activity))
  prove every id in ids { sheets.any(it => it.child.id == id) }
  sheets
}

fn settled_on(db: State, queue: Queue, places: Places, sheets: [Sheet], day: Date) -> Queue {
  claim result.places == places and every id: Text { result.keeps_turn_of(queue, id) }
  claim if are_sound(sheets, db) { is_requeued(result, queue, db, sheets, day) }

  var leaving = List<Text>(), ready = List<Text>()
  for done, sheet in sheets {
    invariant if are_sound(sheets, db) { are_sorted_out(leaving, ready, db, sheets[..done], day) }

    if sheet.belongs_in_queue_on(db, day) {
      ready.push(sheet.child.id)
    } else {
      leaving.push(sheet.child.id)
    }
  }

  queue.updated(places, leaving, ready)
}

// ## What a change may have affected

fn is_replanned(before: State, after: State, activity_id: Str) -> Bool {
  claim if is_one_change(before, after) and not result {
    after.activities.row(activity_id) == before.activities.row(activity_id)
  }

  not after.activities.all_changes(before.activities, (id, _, _) => id != activity_id)
}

fn changes_ages(before: State, after: State) -> Bool {
  claim if is_one_change(before, after) and not result { has_same_ages(before, after) }

  not after.age_changes.all_changes(before.age_changes, (_, _, _) => false)
}

fn affects_child(before: State, after: State, activity_id: Str, child_id: Str) -> Bool {
  claim if is_one_change(before, after) and not result {
    has_same_rows(before, after, activity_id, child_id)
  }

  not (after.children.all_changes(before.children, (id, _, _) => id != child_id)
    and after.ties.all_changes(before.ties, (key, _, _) => key.0 != child_id)
    and after.amendments.all_changes(before.amendments, (key, _, _) => key.0 != child_id)
    and after.answers.all_changes(
      before.answers,
      (key, _, _) => key.0 != activity_id or key.1 != child_id,
    )
    and after.skips.all_changes(
      before.skips,
      (key, _, _) => key.0 != child_id or key.1 != activity_id,
    ))
}

// ## What the queues have to be

// Each session from today on has a queue exactly if it has a limit, and that has just the children
// who belong in it.
pub spec fn are_settled(queues: Queues, db: State, today: Date) -> Bool {
  opaque

  every key: (Text, Date) {
    if key.1 >= today { is_right(queues.row(key), db, key, today) }
  }
}

pub spec fn stay_settled(before: State, after: State, today: Date) -> Bool {
  not are_settled(before.queues, before, today) or are_settled(after.queues, after, today)
}

// Nobody who stays in a queue moves back or is passed.
pub spec fn keeps_turns(queues: Queues, former: Queues) -> Bool {
  every key: (Text, Date) {
    if former.row(key) is some(was) and queues.row(key) is some(now) {
      every id: Text { now.keeps_turn_of(was, id) }
    }
  }
}

spec fn is_right(row: Queue?, db: State, key: (Text, Date), today: Date) -> Bool {
  queue = row else return limit_for(db, key) is none
  limit_for(db, key) == queue.places
    and queue.children.all_distinct(id => id)
    and every id: Text { queue.children.has(id) == belongs(db, key, id, today) }
}

spec fn limit_for(db: State, key: (Text, Date)) -> Places? {
  saved = db.activities.row(key.0) else return none
  if saved.terms.schedule.runs_on(key.1) { saved.places } else { none }
}

// A child belongs in a session's queue if they're on its register with complete consent and no
// skip.
spec fn belongs(db: State, key: (Text, Date), child_id: Text, today: Date) -> Bool {
  opaque

  (activity_id, day) = key
  db.activities.row(activity_id) is some(saved)
    and facts.saved_child(db, child_id) is some(subject)
    and facts.is_on_register(db, saved.terms.age_range, subject, day, today)
    and Occasion { activity_id, child: subject, day, today }.facts(db).status() is :allowed
    and not Occasion { activity_id, child: subject, day, today }.is_skipped(db)
}

// A new club's queues are settled, and so are those of a release that had no limits.
pub proof fn settled_at_first(db: State, today: Date) {
  require every key: (Text, Date) {
    db.queues.row(key) is none and db.activities.row(key.0)?.places is none
  }

  claim are_settled(db.queues, db, today)
}

// Time alone brings nobody into a queue, and takes nobody out.
pub proof fn settled_overnight(db: State, today: Date, later: Date) {
  require are_settled(db.queues, db, today), later >= today
  claim are_settled(db.queues, db, later)

  prove every key: (Text, Date) {
    every id: Text {
      if key.1 >= later { belongs(db, key, id, later) == belongs(db, key, id, today) }
    }
  } by {
    today_makes_no_difference(db, key, id, today, later)
  }
}

pub proof fn skipped_child_is_in_no_queue(db: State, it: Occasion) {
  require it.is_skipped(db)
  claim if are_settled(db.queues, db, it.today)
      and facts.saved_child(db, it.child.id) == it.child
      and it.day >= it.today
      and db.queues.row((it.activity_id, it.day)) is some(saved) {
    not saved.children.has(it.child.id)
  }

  if facts.saved_child(db, it.child.id) != it.child { return }
  prove not belongs(db, (it.activity_id, it.day), it.child.id, it.today)
}

// A session's queue stays just as it was, if who belongs in it does.
pub proof fn untouched_queue_stays(before: State, after: State, key: (Text, Date), today: Date) {
  require key.1 >= today, keeps_turns(after.queues, before.queues)
  require are_settled(before.queues, before, today), are_settled(after.queues, after, today)
  require every id: Text { is_unaffected_on(before, after, key, id) }
  claim after.queues.row(key) == before.queues.row(key)

  prove every id: Text {
    belongs(after, key, id, today) == belongs(before, key, id, today)
  } by {
    unaffected_child_stays(before, after, key, id, today)
  }

  prove is_right(before.queues.row(key), before, key, today)
  prove is_right(after.queues.row(key), after, key, today)

  was = before.queues.row(key) else return
  now = after.queues.row(key) else return
  queue.same_children_keep_their_order(was, now)
}
