// A sheet has all that's been said about one child and one activity. Every screen gets its verdicts
// from one, so no two screens can disagree.
import time { Date }
import ../share/child { Child, Details }
import ../share/consent { Choice, Seat, Voice, said }
import ../share/listing { Listing }
import ../share/standing { Standing }
import ./access { FormerRecord, Viewer }
import ./facts { Occasion }
import ./state { Answer, State }

// An account that's tied to the child. Answers from any other don't count.
data Answerer { id: Text, seat: Seat, name: Text }

pub type Sheet {
  pub readonly child: Child,
  pub readonly activity: Listing,
  family: List<Answerer>,
  former_records: List<FormerRecord>,  // oldest first
  answers: List<(Text, Answer)>,  // with their ids, oldest first
  today: Date,
}

pub fn Sheet.new(db: State, viewer: Viewer, subject: Child, activity: Listing) -> Sheet {
  claim identical(result.child, subject) and identical(result.activity, activity)
  claim if facts.may_see(db, viewer, subject.id) { result.is_from(db, viewer.today) }

  family = answerers(db, subject, db.family_of(subject.id))
  former_records = access.former_records(db, viewer, subject.id)
  answers = access.answers(db, viewer, activity.id, subject.id)
  Sheet { child: subject, activity, family, former_records, answers, today: viewer.today }
}

fn answerers(db: State, subject: Child, family: [(Text, Seat)]) -> List<Answerer> {
  family.map(((id, seat)) => Answerer { id, seat, name: name_in(db, subject, id, seat) })
}

// Whether the sheet has just the family, the former records and the answers that are saved.
pub spec fn Sheet.is_from(self, db: State, today: Date) -> Bool {
  @today == today
    and facts.are_saved_answers(@answers, db, @activity.id, @child.id)
    and facts.are_former_records(@former_records, db, @child.id)
    and (every member in @family { db.ties.row((@child.id, member.id)) == member.seat })
    and (every id: Text {
      if db.ties.row((@child.id, id)) is not none {
        any member in @family { member.id == id }
      }
    })
}

pub spec fn Sheet.occasion(self, day: Date) -> Occasion {
  Occasion { activity_id: @activity.id, child: @child, day, today: @today }
}

// A young person goes by the name that a leader confirmed, whatever their account is called.
pub fn name_in(db: State, subject: Child, account_id: Str, seat: Seat) -> Text {
  if seat is :young_person { subject.details.name } else { db.name_of(account_id) }
}

// The end of a day that has passed. If a new time zone put the date back to it, whatever was done
// before that change was in time too, though it has a later date.
data Cutoff { day: Date, last_change_id: Text }

fn Cutoff.admits(self, id: Str, made_on: Date) -> Bool { made_on <= @day or id < @last_change_id }

// Returns none if the day hasn't ended, or nothing on the sheet has a later date.
fn Sheet.cutoff_for(self, db: State, day: Date) -> Cutoff? {
  has_later_rows = day < @today
    and (@answers.any(((_, answer)) => answer.day > day) or @former_records.any(it => it.day > day))
  if has_later_rows { some(Cutoff { day, last_change_id: db.last_change_by(day) }) } else { none }
}

// Returns the child's record as it was at the cutoff, or none if it hasn't been amended since.
fn Sheet.record_at(self, cutoff: Cutoff?) -> read FormerRecord? {
  from self

  end = try cutoff
  @former_records.first_where(it => not end.admits(it.id, it.day))
}

pub fn Sheet.is_member_on(self, db: State, day: Date) -> Bool {
  claim if @is_from(db, @today) { result == facts.is_in_club(db, @child, day, @today) }

  if @record_at(@cutoff_for(db, day)) is some(former) {
    former.child.is_member_on(day)
  } else {
    @child.is_member_on(day)
  }
}

// Returns this person's latest answer, or if there's a `cutoff`, their latest up to then.
fn latest_choice(
  answers: [(Text, Answer)],
  account_id: Str,
  seat: Seat,
  cutoff: Cutoff?,
) -> Choice? {
  // What counts as someone's answer is always one that they gave themselves.
  claim if result is some(choice) {
    any (_, answer) in answers { answer.account_id == account_id and answer.choice == choice }
  }

  // It's none only if they gave none in time, and otherwise no answer of theirs comes after it.
  claim (result is none)
    == every entry in answers { not is_theirs_by(entry, account_id, seat, cutoff) }
  claim if result is some(choice) {
    any at in 0..answers.size {
      is_theirs_by(answers[at], account_id, seat, cutoff)
        and answers[at].1.choice == choice
        and every later in at + 1..answers.size {
          not is_theirs_by(answers[later], account_id, seat, cutoff)
        }
    }
  }

  latest = answers.last_where(((id, answer)) => {
    answer.account_id == account_id
      and answer.seat == seat
      and (cutoff is not some(end) or end.admits(id, answer.day))
  })

  latest.map(((_, answer)) => answer.choice)
}

spec fn is_theirs_by(entry: (Text, Answer), account_id: Str, seat: Seat, cutoff: Cutoff?) -> Bool {
  (id, answer) = entry
  answer.account_id == account_id and answer.seat == seat and not is_late(id, answer, cutoff)
}

spec fn is_late(id: Text, answer: Answer, cutoff: Cutoff?) -> Bool {
  cutoff is some(end) and answer.day > end.day and id >= end.last_change_id
}

pub fn Sheet.choice_of(self, account_id: Str, seat: Seat) -> Choice? {
  latest_choice(@answers, account_id, seat, none)
}

pub fn Sheet.times_answered_by(self, account_id: Str) -> Int {
  @answers.count(((_, answer)) => answer.account_id == account_id)
}

// A day that has passed keeps the record and the answers that it ended with, apart from the names.
pub fn Sheet.standing_on(self, db: State, day: Date) -> Standing {
  claim if @is_from(db, @today) { result.follows_from(@occasion(day).facts(db)) }

  cutoff = @cutoff_for(db, day)
  if @record_at(cutoff) is some(former) {
    details = Details { ..@child.details, born: former.child.details.born }
    Standing(db.ages_on(day), details, day, @voices(answerers(db, @child, former.family), cutoff))
  } else {
    Standing(db.ages_on(day), @child.details, day, @voices(@family, cutoff))
  }
}

fn Sheet.voices(self, family: [Answerer], cutoff: Cutoff?) -> List<Voice> {
  family.map(it => Voice {
    name: it.name,
    seat: it.seat,
    choice: latest_choice(@answers, it.id, it.seat, cutoff),
  })
}

// Where the child stands for each session that's still to come, including today's.
pub fn Sheet.coming(self, db: State) -> List<Standing> {
  claim if @is_from(db, @today) {
    every it in result { it.follows_from(@occasion(it.day).facts(db)) }
  }

  days = @activity.sessions_from(@today).filter(day => @child.is_member_on(day))
  days.map(day => @standing_on(db, day))
}

// ## The proof of `standing_on`

spec fn is_cutoff_for(cutoff: Cutoff?, db: State, occasion: Occasion) -> Bool {
  every id: Text {
    if facts.saved_answer(db, (occasion.activity_id, occasion.child.id, id)) is some(answer) {
      (occasion.answer(db, id) is none) == is_late(id, answer, cutoff)
    }
  }
}

proof fn latest_is_last_word(
  db: State,
  occasion: Occasion,
  answers: [(Text, Answer)],
  cutoff: Cutoff?,
  account_id: Text,
  seat: Seat,
  choice: Choice,
) {
  require facts.are_saved_answers(answers, db, occasion.activity_id, occasion.child.id)
  require is_cutoff_for(cutoff, db, occasion)
  claim if latest_choice(answers, account_id, seat, cutoff) == choice {
    occasion.is_last_word(db, account_id, seat, choice)
  }

  claim if occasion.is_last_word(db, account_id, seat, choice) {
    latest_choice(answers, account_id, seat, cutoff) == choice
  }
}

proof fn voices_are_last_words(
  db: State,
  sheet: Sheet,
  day: Date,
  cutoff: Cutoff?,
  voices: [Voice],
  seat: Seat,
  choice: Choice,
) {
  require if sheet.is_from(db, sheet.today) { is_cutoff_for(cutoff, db, sheet.occasion(day)) }
  require voices.size == sheet.family.size
  require every at, member in sheet.family {
    voices[at].seat == member.seat
      and voices[at].choice == latest_choice(sheet.answers, member.id, member.seat, cutoff)
  }

  claim if sheet.is_from(db, sheet.today) {
    said(seat, choice, voices) == sheet.occasion(day).has_said(db, seat, choice)
  }

  if not sheet.is_from(db, sheet.today) { return }
  prove every member in sheet.family {
    (latest_choice(sheet.answers, member.id, seat, cutoff) == choice)
      == sheet.occasion(day).is_last_word(db, member.id, seat, choice)
  } by {
    latest_is_last_word(db, sheet.occasion(day), sheet.answers, cutoff, member.id, seat, choice)
  }
}
