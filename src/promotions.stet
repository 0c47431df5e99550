// Mail to the families of the children whom a change has moved from reserve to a place.
import time { Date }
import server/backend { Tx }
import ../share/queue { Queue }
import ./access
import ./letters { Letter }
import ./state { State }

pub fn announce(before: State, after: State, edit tx: Tx) {
  for (activity_id, child_id), days in places_gained(before, after) {
    text = news_of(after, tx.now, activity_id, child_id, days) catch _ {
      panic("the registrar sees every activity and child")
    }

    for (id, _) in after.family_of(child_id) {
      if tx.members.get(id)?.disabled != false { continue }
      letters.post(edit tx, Letter {
        to: after.email_of(id),
        subject: "A place has come free",
        text,
      })
    }
  }
}

// The dates for each activity and child, apart from those that are canceled.
fn places_gained(before: State, after: State) -> Map<(Text, Text), List<Date>> {
  var gained = Map<(Text, Text), List<Date>>()
  _ = after.queues.all_changes(before.queues, (key, was, now) => {
    (activity_id, day) = key
    if was is some(former)
        and after.activities.read(activity_id, it => it.canceled.has(day)) == false {
      for child_id in promoted(former, now) {
        gained.get_or_insert((activity_id, child_id), []).push(day)
      }
    }

    true
  })

  gained
}

// If the limit has been removed, there's no queue now, and every reserve has a place.
fn promoted(was: Queue, now: Queue?) -> List<Text> {
  was.reserves().filter(id => now is not some(queue) or queue.holders().has(id))
}

fn news_of(db: State, now: Moment, activity_id: Str, child_id: Str, days: [Date]) -> Text {
  viewer = access.registrar(db, now)
  name = access.child(db, viewer, child_id).details.name
  title = access.activity(db, viewer, activity_id).terms.title
  dates = days.sorted().map(day => "{time.month_names[day.month - 1]} {day.day}, {day.year}")
  "{name} has moved up from the reserve list, and now has a place in {title} at {db.club.name} on:\n\n{dates.join("\n")}\n\nTo see the form, or to change your answer, sign in:"
}
