// Every answer that has ever been given for a child, and every skip and undo.
import time { Date }
import server/backend { Now, User }
import ../share/consent { Choice }
import ../share/skipping { Move }
import ./access
import ./sheet { name_in }
import ./state { State }

// A move comes with its session's date.
pub type Act = said(Choice) | moved(Move, Date)

// An answer no longer counts once its account `is_unlinked`.
pub data Event { at: Moment, name: Text, act: Act, title: Text, is_unlinked: Bool }

// The newest comes first.
export query of_child(user: User, db: State, now: Now, child_id: Text) -> List<Event> {
  viewer = access.viewer(db, user, now)
  subject = access.child(db, viewer, child_id)
  answers = access.all_answers(db, viewer, child_id).map(((title, answer)) => Event {
    at: answer.at,
    name: name_in(db, subject, answer.account_id, answer.seat),
    act: :said(answer.choice),
    title,
    is_unlinked: db.seat_of(child_id, answer.account_id) != answer.seat,
  })

  skips = access.all_skips(db, viewer, child_id).map(((day, entry)) => Event {
    at: entry.at,
    name: name_in(db, subject, entry.account_id, entry.seat),
    act: :moved(entry.move, day),
    title: entry.title,
    is_unlinked: db.seat_of(child_id, entry.account_id) != entry.seat,
  })

  (answers + skips).sorted_by(event => event.at).reversed()
}
