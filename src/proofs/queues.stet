// Why it's enough to look again at just the children whom a change has affected.
part of queues

spec fn has_same_past(queues: Queues, former: Queues, today: Date) -> Bool {
  every key: (Text, Date) {
    if key.1 < today { identical(queues.row(key), former.row(key)) }
  }
}

// The queues were settled, and the change has only removed a deleted activity's. It has erased no
// child who was confirmed.
spec fn is_unsettled_change(before: State, after: State, today: Date) -> Bool {
  is_one_change(before, after)
    and are_settled(before.queues, before, today)
    and (every key: (Text, Date) {
      if before.activities.has(key.0) and not after.activities.has(key.0) {
        after.queues.row(key) is none
      } else {
        identical(after.queues.row(key), before.queues.row(key))
      }
    })
    and every id: Text {
      if facts.saved_child(before, id) is some(was) and not after.children.has(id) {
        was.membership is :pending
      }
    }
}

// `all_changes` only sees the edits of one change.
spec fn is_one_change(before: State, after: State) -> Bool {
  after.activities.has_same_origin(before.activities)
    and after.age_changes.has_same_origin(before.age_changes)
    and after.children.has_same_origin(before.children)
    and after.ties.has_same_origin(before.ties)
    and after.amendments.has_same_origin(before.amendments)
    and after.answers.has_same_origin(before.answers)
    and after.skips.has_same_origin(before.skips)
}

spec fn has_same_ages(before: State, after: State) -> Bool {
  every id: Text { after.age_changes.row(id) == before.age_changes.row(id) }
}

spec fn has_same_rows(before: State, after: State, activity_id: Str, child_id: Str) -> Bool {
  has_same_consent(before, after, activity_id, child_id) and every day: Date {
    after.skips.row((child_id, activity_id, day)) == before.skips.row((child_id, activity_id, day))
  }
}

spec fn has_same_consent(before: State, after: State, activity_id: Str, child_id: Str) -> Bool {
  after.children.row(child_id) == before.children.row(child_id) and every id: Text {
    after.ties.row((child_id, id)) == before.ties.row((child_id, id))
      and after.amendments.row((child_id, id)) == before.amendments.row((child_id, id))
      and after.answers.row((activity_id, child_id, id))
        == before.answers.row((activity_id, child_id, id))
  }
}

spec fn is_unaffected(before: State, after: State, activity_id: Text, child_id: Text) -> Bool {
  after.activities.row(activity_id) == before.activities.row(activity_id)
    and has_same_ages(before, after)
    and has_same_rows(before, after, activity_id, child_id)
}

// The same for just one session.
pub spec fn is_unaffected_on(
  before: State,
  after: State,
  key: (Text, Date),
  child_id: Text,
) -> Bool {
  after.activities.row(key.0) == before.activities.row(key.0)
    and has_same_ages(before, after)
    and has_same_consent(before, after, key.0, child_id)
    and after.skips.row((child_id, key.0, key.1)) == before.skips.row((child_id, key.0, key.1))
}

spec fn are_affected_sheets(
  sheets: [Sheet],
  before: State,
  after: State,
  activity: Listing,
  today: Date,
) -> Bool {
  sheets.all_distinct(it => it.child.id)
    and (every it in sheets {
      identical(it.activity, activity)
        and it.is_from(after, today)
        and facts.saved_child(after, it.child.id) == it.child
    })
    and every id: Text {
      if after.children.has(id) and not sheets.any(it => it.child.id == id) {
        is_unaffected(before, after, activity.id, id)
      }
    }
}

spec fn are_sound(sheets: [Sheet], db: State) -> Bool {
  sheets.all_distinct(it => it.child.id) and every it in sheets { it.is_from(db, it.today) }
}

spec fn are_sorted_out(
  leaving: [Text],
  ready: [Text],
  db: State,
  sheets: [Sheet],
  day: Date,
) -> Bool {
  ready.all_distinct(id => id)
    and (every it in sheets {
      ready.has(it.child.id) == it.is_ready_on(db, day)
        and leaving.has(it.child.id) != it.is_ready_on(db, day)
    })
    and every id: Text {
      if ready.has(id) or leaving.has(id) { sheets.any(it => it.child.id == id) }
    }
}

// Those who have a sheet are in the queue if they're ready, and the rest if they were before.
spec fn is_requeued(queue: Queue, former: Queue, db: State, sheets: [Sheet], day: Date) -> Bool {
  (if former.children.all_distinct(id => id) { queue.children.all_distinct(id => id) })
    and (every it in sheets { queue.children.has(it.child.id) == it.is_ready_on(db, day) })
    and every id: Text {
      if not sheets.any(it => it.child.id == id) {
        queue.children.has(id) == former.children.has(id)
      }
    }
}

proof fn requeued_is_right(
  before: State,
  after: State,
  activity: Listing,
  sheets: [Sheet],
  former: Queue,
  queue: Queue,
  day: Date,
  today: Date,
) {
  spec key = (activity.id, day)

  require facts.is_saved_activity(after, activity), activity.places == queue.places
  require activity.terms.schedule.runs_on(day), day >= today
  require identical(former, after.queues.row(key) else Queue { places: queue.places })
  require if is_one_change(before, after) {
    are_affected_sheets(sheets, before, after, activity, today)
  }

  require if are_sound(sheets, after) { is_requeued(queue, former, after, sheets, day) }

  claim if is_unsettled_change(before, after, today) { is_right(some(queue), after, key, today) }

  if not is_unsettled_change(before, after, today) { return }
  prove is_right(before.queues.row(key), before, key, today)
  prove are_sound(sheets, after)
  prove every it in sheets {
    it.is_ready_on(after, day) == belongs(after, key, it.child.id, today)
  }

  prove every id: Text {
    if not sheets.any(it => it.child.id == id) {
      former.children.has(id) == belongs(after, key, id, today)
    }
  } by {
    if after.children.has(id) {
      unaffected_child_stays(before, after, key, id, today)
    } else {
      removed_child_stays_out(before, after, key, id, today)
    }
  }
}

proof fn nothing_to_settle(before: State, after: State, activity_id: Text, today: Date) {
  require is_unsettled_change(before, after, today)
  require after.activities.row(activity_id) == before.activities.row(activity_id)
  require every id: Text {
    if after.children.has(id) { is_unaffected(before, after, activity_id, id) }
  }

  claim every day: Date {
    if day >= today {
      is_right(after.queues.row((activity_id, day)), after, (activity_id, day), today)
    }
  }

  prove every day: Date {
    every id: Text {
      if day >= today {
        belongs(after, (activity_id, day), id, today)
          == belongs(before, (activity_id, day), id, today)
      }
    }
  } by {
    if after.children.has(id) {
      unaffected_child_stays(before, after, (activity_id, day), id, today)
    } else {
      removed_child_stays_out(before, after, (activity_id, day), id, today)
    }
  }
}

proof fn removed_child_stays_out(
  before: State,
  after: State,
  key: (Text, Date),
  child_id: Text,
  today: Date,
) {
  require key.1 >= today,
    is_unsettled_change(before, after, today),
    not after.children.has(child_id)
  claim not belongs(before, key, child_id, today) and not belongs(after, key, child_id, today)

  prove facts.record_on(before, child_id, key.1, today) is none
}

proof fn unaffected_child_stays(
  before: State,
  after: State,
  key: (Text, Date),
  child_id: Text,
  today: Date,
) {
  require key.1 >= today, is_unaffected_on(before, after, key, child_id)
  claim belongs(after, key, child_id, today) == belongs(before, key, child_id, today)

  subject = facts.saved_child(before, child_id) else return
  it = Occasion { activity_id: key.0, child: subject, day: key.1, today }
  past_days.ages_are_the_latest(before, key.1)
  past_days.ages_are_the_latest(after, key.1)
  prove after.ages_in_force(key.1) == before.ages_in_force(key.1)
  prove facts.record_on(before, child_id, key.1, today) is none
  prove facts.record_on(after, child_id, key.1, today) is none
  prove every id: Text { it.answer(after, id) == it.answer(before, id) }
  prove every account_id: Text {
    every id: Text {
      it.has_ended(after, account_id, id) == it.has_ended(before, account_id, id)
    }
  }

  prove every seat: Seat {
    every choice: Choice {
      every id: Text {
        it.is_last_word(after, id, seat, choice) == it.is_last_word(before, id, seat, choice)
      }
    }
  }

  prove it.facts(after) == it.facts(before)
}

proof fn today_makes_no_difference(
  db: State,
  key: (Text, Date),
  child_id: Text,
  today: Date,
  later: Date,
) {
  require key.1 >= today, key.1 >= later
  claim belongs(db, key, child_id, later) == belongs(db, key, child_id, today)

  subject = facts.saved_child(db, child_id) else return
  it = Occasion { activity_id: key.0, child: subject, day: key.1, today }
  prove facts.record_on(db, child_id, key.1, today) is none
  prove facts.record_on(db, child_id, key.1, later) is none
  prove Occasion { ..it, today: later }.facts(db) == it.facts(db)
}

// Who belongs in a queue doesn't depend on the queues.
proof fn saving_keeps_them_settled(db: State, saved: State, today: Date) {
  require identical(saved, State { ..db, queues: saved.queues })
  claim if are_settled(saved.queues, db, today) { are_settled(saved.queues, saved, today) }

  prove every key: (Text, Date) {
    every id: Text {
      if key.1 >= today {
        belongs(saved, key, id, today) == belongs(db, key, id, today)
      }
    }
  } by {
    unaffected_child_stays(db, saved, key, id, today)
  }
}
