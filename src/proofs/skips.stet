// What a skip does, and what it leaves alone. `State.rules` proves `come_alone` of every mutation,
// along with `queues.stay_settled` and `queues.keeps_turns`.
import time { Date }
import ../../share/consent { Choice, Seat }
import ../../share/standing { Standing }
import ../../share/terms { AgeRange }
import ../facts { Occasion }
import ../queues
import ../state { State }

// A child who is shown as not coming may not take part, and has no place or reserve number.
pub proof fn not_coming_means_out(db: State, occasion: Occasion, shown: Standing) {
  require occasion.has_standing(db, shown), shown.is_not_coming()
  claim not shown.may_take_part() and shown.spot is :unlimited | :outside(_)

  // Nor do they keep one from another child.
  claim if queues.are_settled(db.queues, db, occasion.today)
      and facts.saved_child(db, occasion.child.id) == occasion.child
      and occasion.day >= occasion.today
      and db.queues.row((occasion.activity_id, occasion.day)) is some(saved) {
    not saved.children.has(occasion.child.id)
  }

  queues.skipped_child_is_in_no_queue(db, occasion)
}

// A skip or an undo changes no other session, for any child.
pub proof fn other_sessions_stay(
  before: State,
  after: State,
  moved: (Text, Text, Date),
  it: Occasion,
) {
  spec key = (it.activity_id, it.day)

  require come_alone(before, after), has_new_move(before, after, moved)
  require key != (moved.1, moved.2)
  require queues.are_settled(before.queues, before, it.today)
  require queues.stay_settled(before, after, it.today),
    queues.keeps_turns(after.queues, before.queues)

  claim every range: AgeRange {
    facts.is_on_register(after, range, it.child, it.day, it.today)
      == facts.is_on_register(before, range, it.child, it.day, it.today)
  }

  claim it.facts(after) == it.facts(before) and it.is_skipped(after) == it.is_skipped(before)

  // No change of any kind touches a past day's queue.
  claim if it.day >= it.today { after.queues.row(key) == before.queues.row(key) }

  prove only_moves(before, after, moved)
  prove identical(
    facts.record_on(after, it.child.id, it.day, it.today),
    facts.record_on(before, it.child.id, it.day, it.today),
  )
  prove every id: Text { it.answer(after, id) == it.answer(before, id) }
  prove every account_id: Text {
    every id: Text {
      it.has_ended(after, account_id, id) == it.has_ended(before, account_id, id)
    }
  }

  prove every seat: Seat {
    every choice: Choice {
      every id: Text {
        it.is_last_word(after, id, seat, choice) == it.is_last_word(before, id, seat, choice)
      }
    }
  }

  if it.day >= it.today { queues.untouched_queue_stays(before, after, key, it.today) }
}

// A change that skips a session, or undoes that, does nothing else that a register depends on.
pub spec fn come_alone(before: State, after: State) -> Bool {
  every key: (Text, Text, Date) {
    if has_new_move(before, after, key) { only_moves(before, after, key) }
  }
}

spec fn has_new_move(before: State, after: State, key: (Text, Text, Date)) -> Bool {
  state.skip_entries_in(after.skips.row(key)) != state.skip_entries_in(before.skips.row(key))
}

spec fn only_moves(before: State, after: State, key: (Text, Text, Date)) -> Bool {
  identical(after.activities, before.activities)
    and identical(after.age_changes, before.age_changes)
    and identical(after.children, before.children)
    and identical(after.ties, before.ties)
    and identical(after.amendments, before.amendments)
    and identical(after.answers, before.answers)
    and after.skips.differs_only_at(before.skips, key)
}
