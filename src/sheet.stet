// A sheet has all that's been said about one child and one activity. Every screen gets its verdicts
// from one, so no two screens can disagree.
import time { Date }
import ../share/ages { Ages, age_on }
import ../share/child { Child }
import ../share/consent { Cause, Choice, Seat, Status, Voice, is_needed, said }
import ../share/listing { Listing }
import ../share/queue { Spot }
import ../share/standing { Facts, Standing }
import ./access { FormerRecord, Viewer }
import ./facts { Occasion }
import ./state { Answer, SkipLog, State }

pub type Sheet {
  pub readonly child: Child,
  pub readonly activity: Listing,
  family: List<(Text, Seat)>,          // Answers from any other account don't count.
  names: List<Text>,                   // of the family, to save looking them up for each session
  former_records: List<FormerRecord>,  // oldest first
  answers: List<(Text, Answer)>,       // with their ids, oldest first
  skips: Map<Date, SkipLog>,
  pub readonly today: Date,
}

pub fn Sheet.new(db: State, viewer: Viewer, subject: Child, activity: Listing) -> Sheet {
  claim identical(result.child, subject) and identical(result.activity, activity)
  claim if facts.may_see(db, viewer, subject.id) { result.is_from(db, viewer.today) }

  family = db.family_of(subject.id)
  names = family.map(((id, seat)) => name_in(db, subject, id, seat))
  former_records = access.former_records(db, viewer, subject.id)
  answers = access.answers(db, viewer, activity.id, subject.id)
  skips = access.skips(db, viewer, activity.id, subject.id)
  Sheet {
    child: subject,
    activity,
    family,
    names,
    former_records,
    answers,
    skips,
    today: viewer.today,
  }
}

// Whether the sheet has just the family, the former records, the answers and the skips that are
// saved.
pub spec fn Sheet.is_from(self, db: State, today: Date) -> Bool {
  @today == today
    and facts.are_saved_answers(@answers, db, @activity.id, @child.id)
    and facts.are_saved_skips(@skips, db, @activity.id, @child.id)
    and facts.are_former_records(@former_records, db, @child.id)
    and (every (id, seat) in @family { db.ties.row((@child.id, id)) == seat })
    and (every id: Text {
      if db.ties.row((@child.id, id)) is some(seat) { @family.has((id, seat)) }
    })
}

pub spec fn Sheet.occasion(self, day: Date) -> Occasion {
  Occasion { activity_id: @activity.id, child: @child, day, today: @today }
}

// A young person goes by the name that a leader confirmed, whatever their account is called.
pub fn name_in(db: State, subject: Child, account_id: Str, seat: Seat) -> Text {
  if seat is :young_person { subject.details.name } else { db.name_of(account_id) }
}

// ## The record that a day goes by

// The end of a day that has passed. If a new time zone put the date back to it, whatever was done
// before that change was in time too, though it has a later date.
data Cutoff { day: Date, last_change_id: Text }

fn Cutoff.admits(self, id: Str, made_on: Date) -> Bool { made_on <= @day or id < @last_change_id }

// Returns none if the day hasn't ended, or nothing on the sheet has a later date.
fn Sheet.cutoff_for(self, db: State, day: Date) -> Cutoff? {
  claim if @is_from(db, @today) { @is_cutoff_for(result, db, day) }

  has_later_rows = day < @today
    and (@answers.any(((_, answer)) => answer.day > day) or @former_records.any(it => it.day > day))
  if has_later_rows { some(Cutoff { day, last_change_id: db.last_change_by(day) }) } else { none }
}

// Returns the child's record as it was at the cutoff, or none if it hasn't been amended since.
fn Sheet.former_record_at(self, cutoff: Cutoff?) -> read FormerRecord? {
  from self

  end = try cutoff
  @former_records.first_where(it => not end.admits(it.id, it.day))
}

// What one day goes by: the child's record as that day ended, or else today's, and the answers up
// to the cutoff. Only today's family comes with its `names`.
data DayRecord { child: read Child, family: [(Text, Seat)], names: [Text], cutoff: Cutoff? }

fn Sheet.record_on(self, db: State, day: Date) -> DayRecord {
  from self

  claim if @is_from(db, @today) {
    result.child == facts.child_on(db, @child, day, @today)
      and @fits(db, day, result.cutoff, result.family)
  }

  cutoff = @cutoff_for(db, day)
  proof record_is_the_days(db, self, day, cutoff)
  if @former_record_at(cutoff) is some(former) {
    DayRecord { child: former.child, family: former.family, names: [], cutoff }
  } else {
    DayRecord { child: @child, family: @family, names: @names, cutoff }
  }
}

pub fn Sheet.is_on_register(self, db: State, day: Date) -> Bool {
  claim if @is_from(db, @today) {
    result == facts.is_on_register(db, @activity.terms.age_range, @child, day, @today)
  }

  subject = @record_on(db, day).child
  subject.is_member_on(day) and @activity.terms.age_range.has(age_on(subject.details.born, day))
}

// ## Answers

// Returns the position of this person's latest answer, or if there's a `cutoff`, their latest up to
// then.
fn find_latest(answers: [(Text, Answer)], account_id: Str, seat: Seat, cutoff: Cutoff?) -> Int? {
  // What counts as someone's answer is always one that they gave themselves.
  claim if result is some(at) {
    0 <= at < answers.size and answers[at].1.account_id == account_id
  }

  // It's none only if they gave none in time, and otherwise no answer of theirs comes after it.
  claim (result is none)
    == every entry in answers { not is_theirs_by(entry, account_id, seat, cutoff) }
  claim if result is some(at) {
    is_theirs_by(answers[at], account_id, seat, cutoff) and every later in at + 1..answers.size {
      not is_theirs_by(answers[later], account_id, seat, cutoff)
    }
  }

  answers.find_last_where(((id, answer)) => {
    answer.account_id == account_id
      and answer.seat == seat
      and (cutoff is not some(end) or end.admits(id, answer.day))
  })
}

spec fn is_theirs_by(entry: (Text, Answer), account_id: Str, seat: Seat, cutoff: Cutoff?) -> Bool {
  (id, answer) = entry
  answer.account_id == account_id and answer.seat == seat and not is_late(id, answer.day, cutoff)
}

spec fn is_late(id: Text, made_on: Date, cutoff: Cutoff?) -> Bool {
  cutoff is some(end) and made_on > end.day and id >= end.last_change_id
}

// What someone's latest answer comes to.
pub type Word = unanswered | stands(Choice) | ended(Cause)

pub fn Word.choice(self) -> Choice? {
  if self is :stands(choice) { choice } else { none }
}

pub fn Sheet.word_of(self, account_id: Str, seat: Seat) -> Word { @word_at(account_id, seat, none) }

fn Sheet.word_at(self, account_id: Str, seat: Seat, cutoff: Cutoff?) -> Word {
  at = find_latest(@answers, account_id, seat, cutoff) else return :unanswered
  (id, answer) = @answers[at]
  if answer.choice is :yes and @first_ending(account_id, id, cutoff) is some(cause) {
    :ended(cause)
  } else {
    :stands(answer.choice)
  }
}

// Returns what first ended this person's yeses after the answer with this id, up to the cutoff.
fn Sheet.first_ending(self, account_id: Str, answer_id: Str, cutoff: Cutoff?) -> Cause? {
  first = @former_records.first_where(it => {
    answer_id < it.id
      and it.ending is some(ending)
      and (ending.account_id is none or ending.account_id == account_id)
      and (cutoff is not some(end) or end.admits(it.id, it.day))
  })

  first?.ending?.cause
}

pub fn Sheet.times_answered_by(self, account_id: Str) -> Int {
  @answers.count(((_, answer)) => answer.account_id == account_id)
}

// ## Skips

pub fn Sheet.log_on(self, day: Date) -> SkipLog { @skips.get(day) else SkipLog {} }

fn Sheet.is_skipped_on(self, db: State, day: Date) -> Bool {
  claim if @is_from(db, @today) { result == @occasion(day).is_skipped(db) }

  not @skippers_on(db, day).is_empty()
}

// The id and the seat of each account whose skip counts for this session.
fn Sheet.skippers_on(self, db: State, day: Date) -> List<(Text, Seat)> {
  claim if @is_from(db, @today) { result.is_empty() != @occasion(day).is_skipped(db) }

  if @skips.has(day) { @skippers_under(db, db.ages_on(day), day) } else { [] }
}

fn Sheet.skippers_under(self, db: State, club_ages: Ages, day: Date) -> List<(Text, Seat)> {
  claim if @is_from(db, @today) {
    result.is_empty() != @occasion(day).is_skipped_under(db, club_ages)
  }

  log = @skips.get(day) else return []
  log.skips_that_count((id, seat) => @has_a_say_under(db, club_ages, day, id, seat))
}

fn Sheet.has_a_say_under(
  self,
  db: State,
  club_ages: Ages,
  day: Date,
  account_id: Text,
  seat: Seat,
) -> Bool {
  claim if @is_from(db, @today) {
    result
      == (@occasion(day).has_seat(db, account_id, seat)
        and Facts { ..@occasion(day).facts(db), club_ages }.would_be_blocked_by(seat))
  }

  record = @record_on(db, day)
  record.family.any(it => it.0 == account_id and it.1 == seat)
    and is_needed(seat, club_ages.stage_at(age_on(record.child.details.born, day)))
}

// ## Where the child stands

// A day that has passed keeps the record and the answers that it ended with, apart from the names.
pub fn Sheet.standing_on(self, db: State, day: Date) -> Standing {
  claim if @is_from(db, @today) { @occasion(day).has_standing(db, result) }

  var standing = @standing_under(db, db.ages_on(day), day)
  skippers = @skippers_on(db, day)
  standing.skipped_by = if skippers.is_empty() { none } else { @names_of(db, skippers) }
  standing.spot = @spot_on(db, day, is_queued: standing.status is :allowed and skippers.is_empty())
  standing
}

fn Sheet.names_of(self, db: State, people: [(Text, Seat)]) -> Text {
  people.map(((id, seat)) => name_in(db, @child, id, seat)).join(" and ")
}

fn Sheet.spot_on(self, db: State, day: Date, is_queued: Bool) -> Spot {
  claim every status: Status {
    if is_queued == (status is :allowed and not @occasion(day).is_skipped(db)) {
      result == @occasion(day).spot(db, status)
    }
  }

  spot = db.queues.read((@activity.id, day), queue => {
    if is_queued { queue.spot_of(@child.id) } else { Spot.outside(queue.places_left()) }
  })

  spot else :unlimited
}

// Whether the child is on the session's register with complete consent and no skip.
pub fn Sheet.belongs_in_queue_on(self, db: State, day: Date) -> Bool {
  claim if @is_from(db, @today) { result == @is_ready_on(db, day) }

  @is_on_register(db, day)
    and @standing_under(db, db.ages_on(day), day).status is :allowed
    and not @is_skipped_on(db, day)
}

pub spec fn Sheet.is_ready_on(self, db: State, day: Date) -> Bool {
  opaque

  facts.is_on_register(db, @activity.terms.age_range, @child, day, @today)
    and @occasion(day).facts(db).status() is :allowed
    and not @occasion(day).is_skipped(db)
}

fn Sheet.standing_under(self, db: State, club_ages: Ages, day: Date) -> Standing {
  claim if @is_from(db, @today) {
    result.follows_from(Facts { ..@occasion(day).facts(db), club_ages })
  }

  record = @record_on(db, day)
  voices = @voices(db, day, record)
  Standing(club_ages, @child.details.name, record.child.details.born, day, voices)
}

fn Sheet.voices(self, db: State, day: Date, record: DayRecord) -> List<Voice> {
  claim if @fits(db, day, record.cutoff, record.family) {
    every seat: Seat {
      every choice: Choice {
        said(seat, choice, result) == @occasion(day).has_said(db, seat, choice)
      }
    }
  }

  DayRecord { family, names, cutoff, .. } = record
  voices = List.filled_by(family.size, at => {
    (id, seat) = family[at]
    name = names.get(at) else name_in(db, @child, id, seat)
    Voice { name, seat, choice: @word_at(id, seat, cutoff).choice() }
  })

  proof voices_are_last_words(db, self, day, cutoff, family, voices, :parent, :yes)
  proof voices_are_last_words(db, self, day, cutoff, family, voices, :parent, :no)
  proof voices_are_last_words(db, self, day, cutoff, family, voices, :young_person, :yes)
  proof voices_are_last_words(db, self, day, cutoff, family, voices, :young_person, :no)
  voices
}

// Where the child stands for each of their sessions that's today or later, even if it's canceled.
pub fn Sheet.coming(self, db: State) -> List<Standing> {
  claim if @is_from(db, @today) {
    every it in result { @occasion(it.day).has_standing(db, it) }
  }

  days = @activity.days_from(@today).filter(day => @is_on_register(db, day))
  days.map(day => @standing_on(db, day))
}

// ## A change of the ages

// Whether these ages would unblock a session that's today or later. A no outlasts a cancellation or
// an absence, so it makes no difference if the session is canceled, or the child has left or is out
// of range.
pub fn Sheet.is_unblocked_by(self, db: State, club_ages: Ages) -> Bool {
  claim if @is_from(db, @today) {
    result == any day: Date {
      day >= @today
        and @activity.terms.schedule.runs_on(day)
        and @occasion(day).is_unblocked_by(db, club_ages)
    }
  }

  @activity.days_from(@today).any(day => {
    @standing_on(db, day).status is :blocked
      and @standing_under(db, club_ages, day).status is not :blocked
  })
}

// The same for a session that would stop being skipped.
pub fn Sheet.is_unskipped_by(self, db: State, club_ages: Ages) -> Bool {
  claim if @is_from(db, @today) {
    result == any day: Date {
      day >= @today
        and @activity.terms.schedule.runs_on(day)
        and @occasion(day).is_unskipped_by(db, club_ages)
    }
  }

  @activity.days_from(@today).any(day => {
    @is_skipped_on(db, day) and @skippers_under(db, club_ages, day).is_empty()
  })
}

// ## The proof of `standing_on`

spec fn Sheet.is_cutoff_for(self, cutoff: Cutoff?, db: State, day: Date) -> Bool {
  (every (id, answer) in @answers {
    facts.is_in_time(db, id, answer.day, day, @today) != is_late(id, answer.day, cutoff)
  })
    and every it in @former_records {
      facts.is_in_time(db, it.id, it.day, day, @today) != is_late(it.id, it.day, cutoff)
    }
}

// Whether the sheet is from these rows, and this is the day's cutoff and the day's family.
spec fn Sheet.fits(self, db: State, day: Date, cutoff: Cutoff?, family: [(Text, Seat)]) -> Bool {
  @is_from(db, @today) and @is_cutoff_for(cutoff, db, day) and every id: Text {
    every seat: Seat {
      family.has((id, seat)) == @occasion(day).has_seat(db, id, seat)
    }
  }
}

proof fn record_is_the_days(db: State, sheet: Sheet, day: Date, cutoff: Cutoff?) {
  claim if sheet.is_from(db, sheet.today) and sheet.is_cutoff_for(cutoff, db, day) {
    sheet.former_record_at(cutoff) == facts.record_on(db, sheet.child.id, day, sheet.today)
  }
}

proof fn word_is_last_word(
  db: State,
  sheet: Sheet,
  day: Date,
  cutoff: Cutoff?,
  account_id: Text,
  seat: Seat,
  choice: Choice,
) {
  require sheet.is_from(db, sheet.today), sheet.is_cutoff_for(cutoff, db, day)
  claim if sheet.word_at(account_id, seat, cutoff).choice() == choice {
    sheet.occasion(day).is_last_word(db, account_id, seat, choice)
  }

  claim if sheet.occasion(day).is_last_word(db, account_id, seat, choice) {
    sheet.word_at(account_id, seat, cutoff).choice() == choice
  }

  at = find_latest(sheet.answers, account_id, seat, cutoff) else return
  id = sheet.answers[at].0
  prove (sheet.first_ending(account_id, id, cutoff) is not none)
    == sheet.occasion(day).has_ended(db, account_id, id)
}

proof fn voices_are_last_words(
  db: State,
  sheet: Sheet,
  day: Date,
  cutoff: Cutoff?,
  family: [(Text, Seat)],
  voices: [Voice],
  seat: Seat,
  choice: Choice,
) {
  require voices.size == family.size
  require every at, member in family {
    voices[at].seat == member.1
      and voices[at].choice == sheet.word_at(member.0, member.1, cutoff).choice()
  }

  claim if sheet.fits(db, day, cutoff, family) {
    said(seat, choice, voices) == sheet.occasion(day).has_said(db, seat, choice)
  }

  if not sheet.fits(db, day, cutoff, family) { return }
  prove every member in family {
    (sheet.word_at(member.0, seat, cutoff).choice() == choice)
      == sheet.occasion(day).is_last_word(db, member.0, seat, choice)
  } by {
    word_is_last_word(db, sheet, day, cutoff, member.0, seat, choice)
  }
}
