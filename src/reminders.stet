// Mail to the people whose answers an activity is still waiting for.
import calls
import server/backend { Staff, Tx }
import ./access
import ./letters { Letter }
import ./registers { sheets_for }
import ./sheet { Sheet }
import ./state { State }

// Returns how many people were mailed. Each gets one letter, however many children they have.
export mutation send(_: Staff, edit db: State, edit tx: Tx, activity_id: Text) -> Int {
  viewer = access.writer(db, tx)
  activity = access.activity(db, viewer, activity_id)
  if db.reminded_on.get(activity_id) == viewer.today {
    fail calls.invalid("A reminder about this has already gone out today.")
  }

  people = Set.of(sheets_for(db, viewer, activity).flat_map(sheet => awaited(db, sheet)))
  var sent = 0
  for id in people {
    if tx.members.get(id)?.disabled != false { continue }
    letters.post(edit tx, Letter {
      to: db.email_of(id),
      subject: "Your answer is needed",
      text: "{db.club.name} is waiting for your answer about {activity.terms.title}. It's fine to say no. To answer, sign in:",
    })

    sent += 1
  }

  if sent > 0 { db.reminded_on.put(activity_id, viewer.today) }
  sent
}

// Nobody is chased about a session that's canceled or skipped, or that someone else has already
// blocked.
fn awaited(db: State, sheet: Sheet) -> List<Text> {
  sessions = sheet.coming(db).filter(it => not sheet.activity.canceled.has(it.day))
  family = db.family_of(sheet.child.id)
  family.filter(((_, seat)) => sessions.any(it => it.waits_for(seat))).map(((id, _)) => id)
}
