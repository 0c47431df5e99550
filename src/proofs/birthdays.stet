// Why no lapse is missing from the list. From today on, only a child's age changes, so a permission
// can only lapse on one of the two birthdays that the code looks at.
part of birthdays

spec fn changes_stage(db: State, subject: Child, day: Date, today: Date) -> Bool {
  turns(subject, db.ages_in_force(today).agree, day)
    or turns(subject, db.ages_in_force(today).alone, day)
}

spec fn has_both_birthdays(list: [Birthday], db: State, subject: Child, today: Date) -> Bool {
  every day: Date {
    if day > today and changes_stage(db, subject, day, today) {
      any it in list { it.child_id == subject.id and it.day == day }
    }
  }
}

proof fn only_the_age_changes(db: State, occasion: Occasion, other_day: Date) {
  require ages_are_settled(db, occasion.today),
    occasion.day >= occasion.today,
    other_day >= occasion.today
  claim Occasion { ..occasion, day: other_day }.facts(db)
    == Facts { ..occasion.facts(db), day: other_day }
}

proof fn lapses_on_a_birthday(
  db: State,
  activity_id: Text,
  subject: Child,
  day: Date,
  today: Date,
) {
  require ages_are_settled(db, today), day > today, lapses(db, activity_id, subject, day, today)
  claim changes_stage(db, subject, day, today)

  eve = day.plus_days(-1) else return
  ages.nothing_follows_the_eve(day, eve, today)
  only_the_age_changes(db, Occasion { activity_id, child: subject, day, today }, eve)
  ages.reached_on_a_birthday(subject.details.born, db.ages_in_force(today).agree, day, eve)
  ages.reached_on_a_birthday(subject.details.born, db.ages_in_force(today).alone, day, eve)
}

proof fn lapse_is_listed(
  db: State,
  viewer: Viewer,
  all: [Birthday],
  activity_id: Text,
  subject: Child,
  day: Date,
) {
  require ages_are_settled(db, viewer.today), is_visible_member(db, viewer, subject)
  require day > viewer.today, lapses(db, activity_id, subject, day, viewer.today)
  require every it in all { it.is_right_for(db, viewer) }
  require has_both_birthdays(all, db, subject, viewer.today)
  claim any it in all {
    it.child_id == subject.id and it.day == day and not it.effects.is_empty()
  }

  lapses_on_a_birthday(db, activity_id, subject, day, viewer.today)
}

proof fn every_lapse_is_listed(db: State, viewer: Viewer, all: [Birthday], listed: [Birthday]) {
  require every it in all { it.is_right_for(db, viewer) }
  require every it in all {
    if not it.effects.is_empty() { listed.has(it) }
  }

  require every subject: Child {
    if is_visible_member(db, viewer, subject) { has_both_birthdays(all, db, subject, viewer.today) }
  }

  claim if ages_are_settled(db, viewer.today) { has_every_lapse(listed, db, viewer) }

  if not ages_are_settled(db, viewer.today) { return }
  prove every subject: Child {
    every activity_id: Text {
      every day: Date {
        if is_visible_member(db, viewer, subject)
            and day > viewer.today
            and lapses(db, activity_id, subject, day, viewer.today) {
          any it in listed { it.child_id == subject.id and it.day == day }
        }
      }
    }
  } by {
    lapse_is_listed(db, viewer, all, activity_id, subject, day)
  }
}
