// A sheet has all that's been said about one child and one activity. Every screen gets its verdicts
// from one, so no two screens can disagree.
import time { Date }
import ../share/child { Child }
import ../share/consent { Choice, Seat, Voice }
import ../share/listing { Listing }
import ../share/standing { Standing }
import ./access { Viewer }
import ./state { Answer, State }

// An account that's tied to the child now. Answers from any other no longer count.
data Answerer { id: Text, seat: Seat, name: Text }

pub type Sheet {
  pub readonly child: Child,
  pub readonly activity: Listing,
  family: List<Answerer>,
  answers: List<(Text, Answer)>,  // with their ids, oldest first
  today: Date,
}

pub fn Sheet.new(db: State, viewer: Viewer, subject: Child, activity: Listing) -> Sheet {
  family = db.family_of(subject.id)
    .map(((id, seat)) => Answerer { id, seat, name: name_in(db, subject, id, seat) })
  answers = access.answers(db, viewer, activity.id, subject.id)
  Sheet { child: subject, activity, family, answers, today: viewer.today }
}

// A young person goes by the name that a leader confirmed, whatever their account is called.
pub fn name_in(db: State, subject: Child, account_id: Str, seat: Seat) -> Text {
  if seat is :young_person { subject.details.name } else { db.name_of(account_id) }
}

// The end of a day that has passed. If a new time zone put the date back to it, the answers from
// before that change were given in time too, though they have a later date.
data Cutoff { day: Date, last_change_id: Text }

// Returns this person's latest answer, or if there's a `cutoff`, their latest up to then.
fn latest_choice(
  answers: [(Text, Answer)],
  account_id: Str,
  seat: Seat,
  cutoff: Cutoff?,
) -> Choice? {
  // What counts as someone's answer is always one that they gave themselves.
  claim if result is some(choice) {
    any (_, answer) in answers { answer.account_id == account_id and answer.choice == choice }
  }

  latest = answers.last_where(((id, answer)) => {
    answer.account_id == account_id
      and answer.seat == seat
      and (cutoff is not some(end) or answer.day <= end.day or id < end.last_change_id)
  })

  latest.map(((_, answer)) => answer.choice)
}

pub fn Sheet.choice_of(self, account_id: Str, seat: Seat) -> Choice? {
  latest_choice(@answers, account_id, seat, none)
}

// A day that has passed keeps the answers that it ended with.
pub fn Sheet.standing_on(self, db: State, day: Date) -> Standing {
  cutoff = if day < @today {
    some(Cutoff { day, last_change_id: db.last_change_by(day) })
  } else {
    none
  }

  voices = @family.map(it => Voice {
    name: it.name,
    seat: it.seat,
    choice: latest_choice(@answers, it.id, it.seat, cutoff),
  })

  Standing(db.ages_on(day), @child.details, day, voices)
}

// Where the child stands for each session that's still to come, including today's.
pub fn Sheet.coming(self, db: State) -> List<Standing> {
  days = @activity.sessions_from(@today).filter(day => @child.is_member_on(day))
  days.map(day => @standing_on(db, day))
}
