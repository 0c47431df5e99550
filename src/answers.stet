// The consent forms, and answering them.
import calls { Seen }
import time { Date }
import server/backend { Now, Tx, User }
import server/private_rows { Private }
import ../share/ages { birthday_in }
import ../share/child { Child }
import ../share/consent { Cause, Choice, Seat, is_needed }
import ../share/listing { Listing }
import ../share/skipping { Plan }
import ../share/standing { Standing }
import ../share/terms { Terms }
import ./access { Viewer }
import ./children
import ./facts { Occasion }
import ./sheet { Sheet }
import ./skips
import ./state { Answer, State }

// What someone saw when they answered. If the terms have changed since, they'd be agreeing to
// something unread. If they've answered since, even as before, a late yes could undo a newer no.
pub data Question {
  activity_id: Text,
  child_id: Text,
  terms: Terms,
  my_choice: Choice?,
  times_answered: Int,
}

// `seat` is the viewer's, and `question` is none if they have no say in any coming session. That
// includes a canceled one, since it may be restored.
pub data Form {
  child_id: Text,
  child_name: Text,
  activity: Listing,
  sessions: List<Standing>,  // those that are going ahead
  canceled_sessions: List<Standing>,
  seat: Seat?,
  question: Question?,
  plans: List<Plan>,    // for each session that the viewer may skip, or undo their skip of
  ended_by: Cause?,     // why the viewer's latest answer, a yes, no longer counts
  needs_account: Bool,  // The child has a say, but no account to answer from.
  enters_range: Date?,  // a coming birthday that brings them into the activity's range
  leaves_range: Date?,  // one that takes them out of it by the last session
}

// For each of its sessions, a form says what that day's register has to.
spec fn Form.is_right(self, db: State, today: Date) -> Bool {
  opaque

  subject = facts.saved_child(db, @child_id) else return false
  every it in @sessions {
    Occasion { activity_id: @activity.id, child: subject, day: it.day, today }.has_standing(db, it)
  }
}

// One child's forms for all that's coming up, with the soonest first and the canceled ones last.
export query of_child(user: User, db: State, now: Now, child_id: Text) -> List<Form> {
  claim if succeeds {
    every form in result { form.is_right(db, db.today(now)) }
  }

  viewer = access.viewer(db, user, now)
  forms(db, viewer, [access.child(db, viewer, child_id)])
}

// The same for all of the user's own children.
export query mine(user: User, db: State, now: Now) -> List<Form> {
  claim if succeeds {
    every form in result { form.is_right(db, db.today(now)) }
  }

  viewer = access.viewer(db, user, now)
  forms(db, viewer, access.own_children(db, viewer))
}

fn forms(db: State, viewer: Viewer, subjects: [Child]) -> List<Form> {
  proved require every it in subjects {
    facts.saved_child(db, it.id) == it and facts.may_see(db, viewer, it.id)
  }

  claim if succeeds {
    every form in result { form.is_right(db, viewer.today) }
  }

  coming = access.activities(db, viewer).filter(it => not it.days_from(viewer.today).is_empty())
  all = coming.flat_map(activity => {
    subjects.map(subject => form_from(db, viewer, Sheet(db, viewer, subject, activity)))
  })

  in_order(all)
}

// This leaves out a form that has no coming session.
fn in_order(all: [Form]) -> List<Form> {
  claim every form in result {
    any it in all { identical(it, form) }
  }

  going_ahead = all.filter(form => not form.sessions.is_empty())
  canceled = all.filter(form => form.sessions.is_empty() and not form.canceled_sessions.is_empty())
  going_ahead.sorted_by(form => form.sessions[0].day)
    + canceled.sorted_by(form => form.canceled_sessions[0].day)
}

fn form_from(db: State, viewer: Viewer, sheet: Sheet) -> Form {
  claim if sheet.is_from(db, viewer.today)
      and facts.saved_child(db, sheet.child.id) == sheet.child {
    result.is_right(db, viewer.today)
  }

  (coming, seat) = (sheet.coming(db), db.seat_of(sheet.child.id, viewer.id))
  sessions = coming.filter(it => not sheet.activity.canceled.has(it.day))
  Form {
    child_id: sheet.child.id,
    child_name: sheet.child.details.name,
    activity: sheet.activity,
    question: if seat is some(own) and has_a_say(own, coming) {
      question_for(sheet, viewer, own)
    } else {
      none
    },
    plans: if seat is some(own) { skips.plans_for(sheet, viewer.id, own, coming) } else { [] },
    ended_by: if seat is some(own) and sheet.word_of(viewer.id, own) is :ended(cause) {
      cause
    } else {
      none
    },
    needs_account: has_a_say(:young_person, sessions) and not db.has_own_account(sheet.child.id),
    sessions,
    canceled_sessions: coming.filter(it => sheet.activity.canceled.has(it.day)),
    seat,
    enters_range: birthday_into_range(sheet, viewer.today),
    leaves_range: birthday_out_of_range(sheet),
  }
}

fn birthday_into_range(sheet: Sheet, today: Date) -> Date? {
  (born, youngest) = (sheet.child.details.born, try sheet.activity.terms.age_range.youngest)
  birthday = try birthday_in(born, Int(born.year) + youngest)
  if birthday > today { birthday } else { none }
}

fn birthday_out_of_range(sheet: Sheet) -> Date? {
  (born, oldest) = (sheet.child.details.born, try sheet.activity.terms.age_range.oldest)
  birthday = try birthday_in(born, Int(born.year) + oldest + 1)
  if sheet.activity.days_from(birthday).is_empty() { none } else { birthday }
}

fn has_a_say(seat: Seat, sessions: [Standing]) -> Bool {
  sessions.any(session => is_needed(seat, session.stage))
}

fn question_for(sheet: Sheet, viewer: Viewer, seat: Seat) -> Question {
  Question {
    activity_id: sheet.activity.id,
    child_id: sheet.child.id,
    terms: sheet.activity.terms,
    my_choice: sheet.word_of(viewer.id, seat).choice(),
    times_answered: sheet.times_answered_by(viewer.id),
  }
}

// The caller can't say who is answering, or in which seat. Both come from their session.
export mutation give(edit db: State, edit tx: Tx, seen: Seen<Question>, choice: Choice) {
  // All that's ever saved is the choice that was sent, for the child and the activity that were
  // shown.
  claim every key: (Text, Text, Text) {
    if db.answers.has(key) and not (old db).answers.has(key) {
      key.0 == seen.value.activity_id
        and key.1 == seen.value.child_id
        and facts.saved_answer(db, key)?.choice == choice
    }
  }

  // An answer that's accepted is saved, even if it repeats the last one.
  claim if succeeds {
    any key: (Text, Text, Text) { db.answers.has(key) and not (old db).answers.has(key) }
  }

  viewer = access.writer(db, tx)
  Question { activity_id, child_id, .. } = seen.value
  sheet =
    Sheet(db, viewer, access.child(db, viewer, child_id), access.activity(db, viewer, activity_id))
  seat = access.seat_to_answer_in(db, viewer, child_id)
  check_has_a_say(db, sheet, seat, viewer.today)

  seen.check_unchanged(question_for(sheet, viewer, seat))
  answer = Answer { account_id: tx.user_id, seat, choice, at: tx.now, day: viewer.today }
  db.answers.insert((activity_id, child_id, tx.new_id()), Private(child_id, answer))
}

fn check_has_a_say(db: State, sheet: Sheet, seat: Seat, today: Date) {
  children.check_is_in_club(sheet.child)
  (name, sessions) = (sheet.child.details.name, sheet.coming(db))
  if sheet.activity.days_from(today).is_empty() { fail calls.invalid("That activity is over.") }
  if sessions.is_empty() {
    fail calls.invalid("{name} is outside this activity's age range for every session that's left.")
  }

  if has_a_say(seat, sessions) { return }
  fail calls.forbidden(match seat {
    :parent => "{name} will be old enough to decide this alone, so a parent's answer doesn't count."
    :young_person => "You won't be old enough to be asked about this one, so a parent decides."
  })
}
