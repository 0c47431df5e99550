// Keeping a child's record as it was, so that a change to it leaves past days alone.
part of state

// Call this just before a change to a child's row or ties, or to end some of their yeses.
pub fn State.record_amendment(edit self, edit tx: Tx, child_id: Str, ending: Ending? = none) {
  claim tx.now == old tx.now and @only_adds_amendments_to(old self, (old self).today(tx.now))
  claim @amendments.count_under(child_id) > (old self).amendments.count_under(child_id)
  claim @has_new_amendment(old self, child_id, ending)

  amendment = Amendment {
    day: @today(tx.now),
    former_registration: @children.get(child_id) else panic("only a saved child is amended"),
    former_family: @family_of(child_id),
    ending,
  }

  @amendments.insert((child_id, tx.new_id()), amendment)
}

// ## What that has to save

pub spec fn State.only_adds_amendments_to(self, before: State, today: Date) -> Bool {
  identical(self, State { ..before, amendments: @amendments })
    and @amendments.has_same_origin(before.amendments)
    and every key: (Text, Text) { @keeps_or_adds_amendment(before, key, today) }
}

// A new one has today's date, and the child's record as it was.
pub spec fn State.keeps_or_adds_amendment(
  self,
  before: State,
  key: (Text, Text),
  today: Date,
) -> Bool {
  identical(@amendments.row(key), before.amendments.row(key))
    or (before.amendments.row(key) is none
      and @amendments.row(key) is some(it)
      and it.day == today
      and before.children.row(key.0) == it.former_registration
      and before.has_family(key.0, it.former_family))
}

spec fn State.has_family(self, child_id: Str, family: [(Text, Seat)]) -> Bool {
  (every (id, seat) in family { @ties.row((child_id, id)) == seat }) and every id: Text {
    if @ties.row((child_id, id)) is some(seat) { family.has((id, seat)) }
  }
}

pub spec fn State.has_new_amendment(self, before: State, child_id: Str, ending: Ending?) -> Bool {
  any id: Text {
    before.amendments.row((child_id, id)) is none
      and @amendments.row((child_id, id)) is some(it)
      and it.ending == ending
  }
}
