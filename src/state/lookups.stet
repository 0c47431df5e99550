// Lookups and small edits that several modules share. None of them looks inside a private row.
part of state

// ## The club's date and ages

// The date at the club.
pub fn State.today(self, now: Moment) -> Date {
  // A zone is checked when it's saved, but a later release of the zone database may drop it.
  tzdata.load(@club.time_zone)?.to_local(now).date else time.date(now)
}

pub fn State.ages_on(self, day: Date) -> Ages {
  claim result == @ages_in_force(day)

  for row in @age_changes.all().reversed() {
    if row.value().since <= day { return row.value().ages }
  }

  Ages { agree: 12, alone: 16 }
}

// A day has the ages of the last change that was made on or before it, or else 12 and 16.
pub spec fn State.ages_in_force(self, day: Date) -> Ages {
  last = @age_changes.entries().last_where(((_, change)) => change.since <= day)
  if last is some((_, change)) { change.ages } else { Ages { agree: 12, alone: 16 } }
}

// The id of the last change of settings that was made on or before this day, or else "". If a new
// time zone put the date back to this day, rows that have a later date and a lower id came before
// that. Only a club with no activity can do so now, but an earlier release let any.
pub fn State.last_change_by(self, day: Date) -> Text {
  claim result == "" or @is_change_by(result, day)
  claim every id: Text {
    if @is_change_by(id, day) { id <= result }
  }

  for row in @age_changes.all().reversed() {
    if row.value().since <= day { return row.key() }
  }

  ""
}

pub spec fn State.is_change_by(self, id: Text, day: Date) -> Bool {
  @age_changes.row(id) is some(change) and change.since <= day
}

// ## Accounts, families and answers

pub fn State.name_of(self, account_id: Str) -> Text { @accounts.get(account_id)?.name else "" }
pub fn State.email_of(self, account_id: Str) -> Text { @accounts.get(account_id)?.email else "" }

// The id and the seat of each account that's tied to a child, with the parents first.
pub fn State.family_of(self, child_id: Str) -> List<(Text, Seat)> {
  claim every (id, seat) in result { @ties.row((child_id, id)) == seat }
  claim every id: Text {
    if @ties.row((child_id, id)) is some(seat) { result.has((id, seat)) }
  }

  family = @ties.all().under(child_id).map(row => (row.key().1, row.value()))
  family.sorted_by(((id, seat)) => (Int(seat), @name_of(id)))
}

pub fn State.has_own_account(self, child_id: Str) -> Bool {
  @ties.count_by(it => it.has_own_account, child_id) > 0
}

pub fn State.is_young_person(self, account_id: Str) -> Bool {
  @ties.count_by(it => it.young_person, account_id) > 0
}

pub fn State.seat_of(self, child_id: Str, account_id: Str) -> Seat? {
  @ties.get((child_id, account_id))
}

pub fn State.is_answered(self, activity_id: Str) -> Bool { @answers.count_under(activity_id) > 0 }

// ## Saving a row

pub fn State.put_account(edit self, id: Str, name: UserName, email: Str) {
  @accounts.put(id, Account { name, email: email.lower_ascii() })
}

pub fn State.put_child(edit self, id: Str, details: Details, membership: Membership) {
  @children.put(id, Private(id, Registration { details, membership }))
}
