// A sheet has all that's been said about one child and one activity. Every screen gets its verdicts
// from one, so no two screens can disagree.
import time { Date }
import ../share/ages { Ages, age_on }
import ../share/child { Child, Details }
import ../share/consent { Cause, Choice, Seat, Status, Voice, is_needed, said }
import ../share/listing { Listing }
import ../share/queue { Spot }
import ../share/standing { Facts, Standing }
import ./access { FormerRecord, Viewer }
import ./facts { Occasion }
import ./state { Answer, SkipLog, State }

// An account that's tied to the child. Answers from any other don't count.
data Answerer { id: Text, seat: Seat, name: Text }

pub type Sheet {
  pub readonly child: Child,
  pub readonly activity: Listing,
  family: List<Answerer>,
  former_records: List<FormerRecord>,  // oldest first
  answers: List<(Text, Answer)>,       // with their ids, oldest first
  skips: Map<Date, SkipLog>,
  pub readonly today: Date,
}

pub fn Sheet.new(db: State, viewer: Viewer, subject: Child, activity: Listing) -> Sheet {
  claim identical(result.child, subject) and identical(result.activity, activity)
  claim if facts.may_see(db, viewer, subject.id) { result.is_from(db, viewer.today) }

  family = answerers(db, subject, db.family_of(subject.id))
  former_records = access.former_records(db, viewer, subject.id)
  answers = access.answers(db, viewer, activity.id, subject.id)
  skips = access.skips(db, viewer, activity.id, subject.id)
  Sheet { child: subject, activity, family, former_records, answers, skips, today: viewer.today }
}

fn answerers(db: State, subject: Child, family: [(Text, Seat)]) -> List<Answerer> {
  family.map(((id, seat)) => Answerer { id, seat, name: name_in(db, subject, id, seat) })
}

// Whether the sheet has just the family, the former records, the answers and the skips that are
// saved.
pub spec fn Sheet.is_from(self, db: State, today: Date) -> Bool {
  @today == today
    and facts.are_saved_answers(@answers, db, @activity.id, @child.id)
    and facts.are_saved_skips(@skips, db, @activity.id, @child.id)
    and facts.are_former_records(@former_records, db, @child.id)
    and (every member in @family { db.ties.row((@child.id, member.id)) == member.seat })
    and (every id: Text {
      if db.ties.row((@child.id, id)) is not none {
        any member in @family { member.id == id }
      }
    })
}

pub spec fn Sheet.occasion(self, day: Date) -> Occasion {
  Occasion { activity_id: @activity.id, child: @child, day, today: @today }
}

// A young person goes by the name that a leader confirmed, whatever their account is called.
pub fn name_in(db: State, subject: Child, account_id: Str, seat: Seat) -> Text {
  if seat is :young_person { subject.details.name } else { db.name_of(account_id) }
}

// The end of a day that has passed. If a new time zone put the date back to it, whatever was done
// before that change was in time too, though it has a later date.
data Cutoff { day: Date, last_change_id: Text }

fn Cutoff.admits(self, id: Str, made_on: Date) -> Bool { made_on <= @day or id < @last_change_id }

// Returns none if the day hasn't ended, or nothing on the sheet has a later date.
fn Sheet.cutoff_for(self, db: State, day: Date) -> Cutoff? {
  claim if @is_from(db, @today) { @is_cutoff_for(result, db, day) }

  has_later_rows = day < @today
    and (@answers.any(((_, answer)) => answer.day > day) or @former_records.any(it => it.day > day))
  if has_later_rows { some(Cutoff { day, last_change_id: db.last_change_by(day) }) } else { none }
}

// Returns the child's record as it was at the cutoff, or none if it hasn't been amended since.
fn Sheet.record_at(self, cutoff: Cutoff?) -> read FormerRecord? {
  from self

  end = try cutoff
  @former_records.first_where(it => not end.admits(it.id, it.day))
}

pub fn Sheet.is_on_register(self, db: State, day: Date) -> Bool {
  claim if @is_from(db, @today) {
    result == facts.is_on_register(db, @activity.terms.age_range, @child, day, @today)
  }

  cutoff = @cutoff_for(db, day)
  proof record_is_the_days(db, self, day, cutoff)
  if @record_at(cutoff) is some(former) {
    is_eligible(former.child, @activity, day)
  } else {
    is_eligible(@child, @activity, day)
  }
}

fn is_eligible(subject: Child, activity: Listing, day: Date) -> Bool {
  subject.is_member_on(day) and activity.terms.age_range.has(age_on(subject.details.born, day))
}

// Returns the position of this person's latest answer, or if there's a `cutoff`, their latest up to
// then.
fn find_latest(answers: [(Text, Answer)], account_id: Str, seat: Seat, cutoff: Cutoff?) -> Int? {
  // What counts as someone's answer is always one that they gave themselves.
  claim if result is some(at) {
    0 <= at < answers.size and answers[at].1.account_id == account_id
  }

  // It's none only if they gave none in time, and otherwise no answer of theirs comes after it.
  claim (result is none)
    == every entry in answers { not is_theirs_by(entry, account_id, seat, cutoff) }
  claim if result is some(at) {
    is_theirs_by(answers[at], account_id, seat, cutoff) and every later in at + 1..answers.size {
      not is_theirs_by(answers[later], account_id, seat, cutoff)
    }
  }

  answers.find_last_where(((id, answer)) => {
    answer.account_id == account_id
      and answer.seat == seat
      and (cutoff is not some(end) or end.admits(id, answer.day))
  })
}

spec fn is_theirs_by(entry: (Text, Answer), account_id: Str, seat: Seat, cutoff: Cutoff?) -> Bool {
  (id, answer) = entry
  answer.account_id == account_id and answer.seat == seat and not is_late(id, answer.day, cutoff)
}

spec fn is_late(id: Text, made_on: Date, cutoff: Cutoff?) -> Bool {
  cutoff is some(end) and made_on > end.day and id >= end.last_change_id
}

// What someone's latest answer comes to.
pub type Word = unanswered | stands(Choice) | ended(Cause)

pub fn Word.choice(self) -> Choice? {
  if self is :stands(choice) { choice } else { none }
}

pub fn Sheet.word_of(self, account_id: Str, seat: Seat) -> Word { @word_at(account_id, seat, none) }

fn Sheet.word_at(self, account_id: Str, seat: Seat, cutoff: Cutoff?) -> Word {
  at = find_latest(@answers, account_id, seat, cutoff) else return :unanswered
  (id, answer) = @answers[at]
  if answer.choice is :yes and @first_ending(account_id, id, cutoff) is some(cause) {
    :ended(cause)
  } else {
    :stands(answer.choice)
  }
}

// Returns what first ended this person's yeses after the answer with this id, up to the cutoff.
fn Sheet.first_ending(self, account_id: Str, answer_id: Str, cutoff: Cutoff?) -> Cause? {
  first = @former_records.first_where(it => {
    answer_id < it.id
      and it.ending is some(ending)
      and (ending.account_id is none or ending.account_id == account_id)
      and (cutoff is not some(end) or end.admits(it.id, it.day))
  })

  first?.ending?.cause
}

pub fn Sheet.times_answered_by(self, account_id: Str) -> Int {
  @answers.count(((_, answer)) => answer.account_id == account_id)
}

pub fn Sheet.log_on(self, day: Date) -> SkipLog { @skips.get(day) else SkipLog {} }

// The names of those whose skips count for this session, or none if it isn't skipped.
fn Sheet.skippers_on(self, db: State, day: Date) -> Text? {
  claim if @is_from(db, @today) { (result is not none) == @occasion(day).is_skipped(db) }

  if @skips.has(day) { @skippers_under(db, db.ages_on(day), day) } else { none }
}

fn Sheet.skippers_under(self, db: State, club_ages: Ages, day: Date) -> Text? {
  claim if @is_from(db, @today) {
    (result is not none) == @occasion(day).is_skipped_under(db, club_ages)
  }

  log = try @skips.get(day)
  counted = log.skips_that_count((id, seat) => @has_a_say_under(db, club_ages, day, id, seat))
  if counted.is_empty() { return none }
  counted.map(((id, seat)) => name_in(db, @child, id, seat)).join(" and ")
}

fn Sheet.has_a_say_under(
  self,
  db: State,
  club_ages: Ages,
  day: Date,
  account_id: Text,
  seat: Seat,
) -> Bool {
  claim if @is_from(db, @today) {
    result
      == (@occasion(day).has_seat(db, account_id, seat)
        and Facts { ..@occasion(day).facts(db), club_ages }.would_be_blocked_by(seat))
  }

  cutoff = @cutoff_for(db, day)
  proof record_is_the_days(db, self, day, cutoff)
  (is_linked, born) = if @record_at(cutoff) is some(former) {
    (former.family.has((account_id, seat)), former.child.details.born)
  } else {
    (@family.any(it => it.id == account_id and it.seat == seat), @child.details.born)
  }

  is_linked and is_needed(seat, club_ages.stage_at(age_on(born, day)))
}

// A day that has passed keeps the record and the answers that it ended with, apart from the names.
pub fn Sheet.standing_on(self, db: State, day: Date) -> Standing {
  claim if @is_from(db, @today) { @occasion(day).has_standing(db, result) }

  var standing = @standing_under(db, db.ages_on(day), day)
  standing.skipped_by = @skippers_on(db, day)
  standing.spot = @spot_on(db, day, standing.status)
  standing
}

fn Sheet.spot_on(self, db: State, day: Date, status: Status) -> Spot {
  claim if @is_from(db, @today) { result == @occasion(day).spot(db, status) }

  is_queued = status is :allowed and @skippers_on(db, day) is none
  spot = db.queues.read((@activity.id, day), queue => {
    if is_queued { queue.spot_of(@child.id) } else { Spot.outside(queue.places_left()) }
  })

  spot else :unlimited
}

// Whether the child is on the session's register with complete consent and no skip.
pub fn Sheet.belongs_in_queue_on(self, db: State, day: Date) -> Bool {
  claim if @is_from(db, @today) { result == @is_ready_on(db, day) }

  @is_on_register(db, day)
    and @standing_under(db, db.ages_on(day), day).status is :allowed
    and @skippers_on(db, day) is none
}

pub spec fn Sheet.is_ready_on(self, db: State, day: Date) -> Bool {
  opaque

  facts.is_on_register(db, @activity.terms.age_range, @child, day, @today)
    and @occasion(day).facts(db).status() is :allowed
    and not @occasion(day).is_skipped(db)
}

fn Sheet.standing_under(self, db: State, club_ages: Ages, day: Date) -> Standing {
  claim if @is_from(db, @today) {
    result.follows_from(Facts { ..@occasion(day).facts(db), club_ages })
  }

  cutoff = @cutoff_for(db, day)
  proof record_is_the_days(db, self, day, cutoff)
  if @record_at(cutoff) is some(former) {
    details = Details { ..@child.details, born: former.child.details.born }
    voices = @voices(db, day, cutoff, answerers(db, @child, former.family))
    Standing(club_ages, details, day, voices)
  } else {
    Standing(club_ages, @child.details, day, @voices(db, day, cutoff, @family))
  }
}

fn Sheet.voices(self, db: State, day: Date, cutoff: Cutoff?, family: [Answerer]) -> List<Voice> {
  claim if @fits(db, day, cutoff, family) {
    every seat: Seat {
      every choice: Choice {
        said(seat, choice, result) == @occasion(day).has_said(db, seat, choice)
      }
    }
  }

  voices = family.map(it => Voice {
    name: it.name,
    seat: it.seat,
    choice: @word_at(it.id, it.seat, cutoff).choice(),
  })

  proof voices_are_last_words(db, self, day, cutoff, family, voices, :parent, :yes)
  proof voices_are_last_words(db, self, day, cutoff, family, voices, :parent, :no)
  proof voices_are_last_words(db, self, day, cutoff, family, voices, :young_person, :yes)
  proof voices_are_last_words(db, self, day, cutoff, family, voices, :young_person, :no)
  voices
}

// Where the child stands for each of their sessions that's today or later, even if it's canceled.
pub fn Sheet.coming(self, db: State) -> List<Standing> {
  claim if @is_from(db, @today) {
    every it in result { @occasion(it.day).has_standing(db, it) }
  }

  days = @activity.days_from(@today).filter(day => @is_on_register(db, day))
  days.map(day => @standing_on(db, day))
}

// Whether these ages would unblock a session that's today or later. A no outlasts a cancellation or
// an absence, so it makes no difference if the session is canceled, or the child has left or is out
// of range.
pub fn Sheet.is_unblocked_by(self, db: State, club_ages: Ages) -> Bool {
  claim if @is_from(db, @today) {
    result == any day: Date {
      day >= @today
        and @activity.terms.schedule.runs_on(day)
        and @occasion(day).is_unblocked_by(db, club_ages)
    }
  }

  @activity.days_from(@today).any(day => {
    @standing_on(db, day).status is :blocked
      and @standing_under(db, club_ages, day).status is not :blocked
  })
}

// The same for a session that would stop being skipped.
pub fn Sheet.is_unskipped_by(self, db: State, club_ages: Ages) -> Bool {
  claim if @is_from(db, @today) {
    result == any day: Date {
      day >= @today
        and @activity.terms.schedule.runs_on(day)
        and @occasion(day).is_unskipped_by(db, club_ages)
    }
  }

  @activity.days_from(@today).any(day => {
    @skippers_on(db, day) is not none and @skippers_under(db, club_ages, day) is none
  })
}

// ## The proof of `standing_on`

spec fn Sheet.is_cutoff_for(self, cutoff: Cutoff?, db: State, day: Date) -> Bool {
  (every (id, answer) in @answers {
    facts.is_in_time(db, id, answer.day, day, @today) != is_late(id, answer.day, cutoff)
  })
    and every it in @former_records {
      facts.is_in_time(db, it.id, it.day, day, @today) != is_late(it.id, it.day, cutoff)
    }
}

// Whether the sheet is from these rows, and this is the day's cutoff and the day's family.
spec fn Sheet.fits(self, db: State, day: Date, cutoff: Cutoff?, family: [Answerer]) -> Bool {
  @is_from(db, @today)
    and @is_cutoff_for(cutoff, db, day)
    and (every member in family { @occasion(day).has_seat(db, member.id, member.seat) })
    and every id: Text {
      every seat: Seat {
        if @occasion(day).has_seat(db, id, seat) {
          any member in family { member.id == id and member.seat == seat }
        }
      }
    }
}

proof fn record_is_the_days(db: State, sheet: Sheet, day: Date, cutoff: Cutoff?) {
  claim if sheet.is_from(db, sheet.today) and sheet.is_cutoff_for(cutoff, db, day) {
    sheet.record_at(cutoff) == facts.record_on(db, sheet.child.id, day, sheet.today)
  }
}

proof fn word_is_last_word(
  db: State,
  sheet: Sheet,
  day: Date,
  cutoff: Cutoff?,
  account_id: Text,
  seat: Seat,
  choice: Choice,
) {
  require sheet.is_from(db, sheet.today), sheet.is_cutoff_for(cutoff, db, day)
  claim if sheet.word_at(account_id, seat, cutoff).choice() == choice {
    sheet.occasion(day).is_last_word(db, account_id, seat, choice)
  }

  claim if sheet.occasion(day).is_last_word(db, account_id, seat, choice) {
    sheet.word_at(account_id, seat, cutoff).choice() == choice
  }

  at = find_latest(sheet.answers, account_id, seat, cutoff) else return
  id = sheet.answers[at].0
  prove (sheet.first_ending(account_id, id, cutoff) is not none)
    == sheet.occasion(day).has_ended(db, account_id, id)
}

proof fn voices_are_last_words(
  db: State,
  sheet: Sheet,
  day: Date,
  cutoff: Cutoff?,
  family: [Answerer],
  voices: [Voice],
  seat: Seat,
  choice: Choice,
) {
  require voices.size == family.size
  require every at, member in family {
    voices[at].seat == member.seat
      and voices[at].choice == sheet.word_at(member.id, member.seat, cutoff).choice()
  }

  claim if sheet.fits(db, day, cutoff, family) {
    said(seat, choice, voices) == sheet.occasion(day).has_said(db, seat, choice)
  }

  if not sheet.fits(db, day, cutoff, family) { return }
  prove every member in family {
    (sheet.word_at(member.id, seat, cutoff).choice() == choice)
      == sheet.occasion(day).is_last_word(db, member.id, seat, choice)
  } by {
    word_is_last_word(db, sheet, day, cutoff, member.id, seat, choice)
  }
}
