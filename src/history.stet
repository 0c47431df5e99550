// Every answer that has ever been given for a child.
import server/backend { Now, User }
import ../share/consent { Choice }
import ./access
import ./sheet { name_in }
import ./state { State }

// An answer no longer counts once its account `is_unlinked`.
pub data Event { at: Moment, name: Text, choice: Choice, title: Text, is_unlinked: Bool }

// The newest comes first.
export query of_child(user: User, db: State, now: Now, child_id: Text) -> List<Event> {
  viewer = access.viewer(db, user, now)
  subject = access.child(db, viewer, child_id)
  events = access.all_answers(db, viewer, child_id).map(((title, answer)) => Event {
    at: answer.at,
    name: name_in(db, subject, answer.account_id, answer.seat),
    choice: answer.choice,
    title,
    is_unlinked: db.seat_of(child_id, answer.account_id) != answer.seat,
  })

  events.sorted_by(event => event.at).reversed()
}
