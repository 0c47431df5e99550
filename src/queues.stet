// Keeps each session's queue in step with who has complete consent. This runs as part of every
// change, so a child joins or leaves whatever brought that about.
import time { Date }
import server/store
import ../share/child { Child }
import ../share/listing { Listing }
import ../share/queue { Places, Queue }
import ./access { Viewer }
import ./sheet { Sheet }
import ./state { State }

type Queues = store.Table<(Text, Date), Queue>

// Returns the queues as they have to be after a change. Those of days that have ended are left
// alone.
pub fn settled(before: State, after: State, now: Moment) -> Queues {
  claim has_same_past(result, after.queues, after.today(now))

  viewer = access.registrar(after, now)
  var queues = copy after.queues
  for id in after.activities.all().keys() {
    invariant has_same_past(queues, after.queues, viewer.today)

    if is_replanned(before, after, id) or after.activities.get(id)?.places is not none {
      settle_activity(edit queues, before, after, viewer, id) catch _ {
        panic("the registrar sees every activity and child")
      }
    }
  }

  queues
}

fn settle_activity(edit queues: Queues, before: State, after: State, viewer: Viewer, id: Str) {
  claim has_same_past(queues, old queues, viewer.today)

  activity = access.activity(after, viewer, id)
  days = activity.days_from(viewer.today)
  if days.is_empty() { return }
  places = activity.places else {
    for day in days { queues.remove((id, day)) }
    return
  }

  sheets = affected_sheets(before, after, viewer, activity)
  if sheets.is_empty() and not is_replanned(before, after, id) { return }
  for day in days {
    saved = after.queues.get((id, day))
    queue = settled_on(after, saved else Queue { places }, places, sheets, day)
    if saved != queue { queues.put((id, day), queue) }
  }
}

// The older child comes first, and then whoever was registered first.
fn affected_sheets(before: State, after: State, viewer: Viewer, activity: Listing) -> List<Sheet> {
  affects_everyone = is_replanned(before, after, activity.id)
    or not after.age_changes.all_changes(before.age_changes, (_, _, _) => false)
  ids = after.children.all()
    .keys()
    .filter(id => affects_everyone or affects_child(before, after, activity.id, id))
  subjects = ids.map(id => access.child(after, viewer, id))
  subjects
    .sorted_by(it => (it.details.born, it.id[..]))
    .map(it => Sheet(after, viewer, it, activity))
}

fn settled_on(db: State, queue: Queue, places: Places, sheets: [Sheet], day: Date) -> Queue {
  var leaving = List<Text>(), ready = List<Text>()
  for record in sheets {
    if record.has_consent_on(db, day) {
      ready.push(record.child.id)
    } else {
      leaving.push(record.child.id)
    }
  }

  queue.updated(places, leaving, ready)
}

spec fn has_same_past(queues: Queues, former: Queues, today: Date) -> Bool {
  every key: (Text, Date) {
    if key.1 < today { identical(queues.row(key), former.row(key)) }
  }
}

// ## What a change may have affected

fn is_replanned(before: State, after: State, activity_id: Str) -> Bool {
  not after.activities.all_changes(before.activities, (id, _, _) => id != activity_id)
}

fn affects_child(before: State, after: State, activity_id: Str, child_id: Str) -> Bool {
  not (after.children.all_changes(before.children, (id, _, _) => id != child_id)
    and after.ties.all_changes(before.ties, (key, _, _) => key.0 != child_id)
    and after.amendments.all_changes(before.amendments, (key, _, _) => key.0 != child_id)
    and after.answers.all_changes(
      before.answers,
      (key, _, _) => key.0 != activity_id or key.1 != child_id,
    ))
}
