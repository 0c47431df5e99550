// Why no change alters a day that has ended. `State.rules` proves `only_adds_from` of every
// mutation, and the registers are proved to follow the facts that are compared here.
import time { Date }
import ../../share/ages { Ages }
import ../../share/consent { Choice, Seat }
import ../../share/terms { AgeRange }
import ../facts { Occasion }
import ../state { State }

// A child who was on a past day's register stays on it, one who wasn't stays off, and all that
// their standing depends on stays the same.
pub proof fn a_past_day_stays(before: State, after: State, was: Occasion, now: Occasion) {
  require is_same_past(before, after, was, now)
  claim facts.is_in_club(after, now.child, now.day, now.today)
    == facts.is_in_club(before, was.child, was.day, was.today)
  claim every range: AgeRange {
    facts.is_on_register(after, range, now.child, now.day, now.today)
      == facts.is_on_register(before, range, was.child, was.day, was.today)
  }

  claim if facts.is_in_club(before, was.child, was.day, was.today) {
    now.facts(after) == was.facts(before) and now.is_skipped(after) == was.is_skipped(before)
  }

  record_stays(before, after, was, now)
  ages_stay(before, after, was.day, was.today)
  words_stay(before, after, was, now, :parent, :yes)
  words_stay(before, after, was, now, :parent, :no)
  words_stay(before, after, was, now, :young_person, :yes)
  words_stay(before, after, was, now, :young_person, :no)
}

// Whether these are one child, activity and past day, before and after a change.
spec fn is_same_past(before: State, after: State, was: Occasion, now: Occasion) -> Bool {
  only_adds_from(was.today, before, after)
    and new_ids_sort_last(before, after)
    and was.day < was.today
    and identical(now, Occasion { ..was, child: now.child })
    and facts.saved_child(before, was.child.id) == was.child
    and facts.saved_child(after, was.child.id) == now.child
}

// Stet's store promises this of `new_id`, but a proof doesn't know it.
spec fn new_ids_sort_last(before: State, after: State) -> Bool {
  (every key: (Text, Text, Text) {
    if after.answers.has(key) and not before.answers.has(key) { sorts_last(before, key.2) }
  })
    and every key: (Text, Text) {
      if after.amendments.has(key) and not before.amendments.has(key) { sorts_last(before, key.1) }
    }
}

spec fn sorts_last(db: State, id: Text) -> Bool {
  (every earlier: Text {
    if db.age_changes.has(earlier) { earlier < id }
  })
    and every key: (Text, Text) {
      if db.amendments.has(key) { key.1 < id }
    }
}

// ## What every change does

pub spec fn only_adds_from(today: Date, before: State, after: State) -> Bool {
  only_adds_ages(today, before, after)
    and (every key: (Text, Text, Text) {
      identical(after.answers.row(key), before.answers.row(key))
        or (before.answers.row(key) is none and facts.saved_answer(after, key)?.day == today)
    })
    and (every key: (Text, Text, Date) {
      if key.2 < today { identical(after.skips.row(key), before.skips.row(key)) }
    })
    and (every key: (Text, Text) {
      if after.children.has(key.0) { after.keeps_or_adds_amendment(before, key, today) }
    })
    and every id: Text {
      if before.children.has(id) and after.children.has(id) {
        is_amended(before, after, id) or needs_no_amendment(today, before, after, id)
      }
    }
}

spec fn only_adds_ages(today: Date, before: State, after: State) -> Bool {
  every id: Text {
    after.age_changes.row(id) == before.age_changes.row(id)
      or (before.age_changes.row(id) is none and after.age_changes.row(id)?.since == today)
  }
}

spec fn is_amended(before: State, after: State, child_id: Str) -> Bool {
  any id: Text {
    before.amendments.row((child_id, id)) is none
      and after.amendments.row((child_id, id)) is not none
  }
}

// A pending child is on no past register, and stays off them if they're confirmed today.
spec fn needs_no_amendment(today: Date, before: State, after: State, id: Str) -> Bool {
  membership = facts.saved_child(after, id)?.membership else :pending
  (every account_id: Text {
    after.ties.row((id, account_id)) == before.ties.row((id, account_id))
  })
    and (identical(after.children.row(id), before.children.row(id))
      or (facts.saved_child(before, id)?.membership is some(:pending)
        and (membership is :pending or (membership is :member(since) and since == today))))
}

// An activity that has an answer keeps each session that has ended, and whether it was canceled.
pub spec fn keeps_past_sessions(today: Date, before: State, after: State) -> Bool {
  every id: Text {
    every day: Date {
      if day < today and before.answers.count_in(:under(id)) > 0 {
        facts.goes_ahead(after, id, day) == facts.goes_ahead(before, id, day)
      }
    }
  }
}

// ## The proof

proof fn ages_stay(before: State, after: State, day: Date, today: Date) {
  require only_adds_ages(today, before, after), day < today
  claim after.ages_in_force(day) == before.ages_in_force(day)

  ages_are_the_latest(before, day)
  ages_are_the_latest(after, day)
}

pub proof fn ages_are_the_latest(db: State, day: Date) {
  claim (db.ages_in_force(day) == Ages { agree: 12, alone: 16 }
      and every id: Text { not db.is_change_by(id, day) })
    or any id: Text {
      db.is_change_by(id, day)
        and db.age_changes.row(id)?.ages == db.ages_in_force(day)
        and every other: Text {
          if db.is_change_by(other, day) { other <= id }
        }
    }
}

proof fn record_is_the_first(db: State, child_id: Text, day: Date, today: Date) {
  claim (facts.record_on(db, child_id, day, today) is none
      and every id: Text { not is_late(db, child_id, id, day, today) })
    or any id: Text {
      is_late(db, child_id, id, day, today)
        and identical(
          facts.record_on(db, child_id, day, today),
          facts.former_record(db, (child_id, id)),
        )
        and every other: Text {
          if is_late(db, child_id, other, day, today) { id <= other }
        }
    }
}

spec fn is_late(db: State, child_id: Text, id: Text, day: Date, today: Date) -> Bool {
  db.amendments.row((child_id, id)) is some(it) and not facts.is_in_time(db, id, it.day, day, today)
}

proof fn record_stays(before: State, after: State, was: Occasion, now: Occasion) {
  require is_same_past(before, after, was, now)
  claim facts.is_in_club(after, now.child, now.day, now.today)
    == facts.is_in_club(before, was.child, was.day, was.today)
  claim if facts.is_in_club(before, was.child, was.day, was.today) {
    facts.child_on(after, now.child, now.day, now.today).details.born
      == facts.child_on(before, was.child, was.day, was.today).details.born
  }

  claim every id: Text {
    every seat: Seat {
      now.has_seat(after, id, seat) == was.has_seat(before, id, seat)
    }
  }

  (child_id, day, today) = (was.child.id, was.day, was.today)
  prove every id: Text {
    is_late(after, child_id, id, day, today)
      == if before.amendments.has((child_id, id)) {
        is_late(before, child_id, id, day, today)
      } else {
        after.amendments.has((child_id, id))
      }
  }

  record_is_the_first(before, child_id, day, today)
  record_is_the_first(after, child_id, day, today)
}

proof fn words_stay(
  before: State,
  after: State,
  was: Occasion,
  now: Occasion,
  seat: Seat,
  choice: Choice,
) {
  require is_same_past(before, after, was, now)
  claim now.has_said(after, seat, choice) == was.has_said(before, seat, choice)

  record_stays(before, after, was, now)
  prove every id: Text { now.answer(after, id) == was.answer(before, id) }
  prove every account_id: Text {
    every id: Text {
      now.has_ended(after, account_id, id) == was.has_ended(before, account_id, id)
    }
  }

  prove every id: Text {
    now.is_last_word(after, id, seat, choice) == was.is_last_word(before, id, seat, choice)
  }
}
