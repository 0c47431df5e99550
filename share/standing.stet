// Where a child stands for one session, and why, in words.
import time { Date }
import ./ages { Ages, Stage, age_on }
import ./consent { Choice, Seat, Status, Voice, choice_of, decide, is_needed, said }
import ./queue { Spot }

// `missing` has the seats whose answer is needed and hasn't been given. The `status` is only
// about consent, so a child who is `allowed` may still be a reserve, or be skipping the session.
pub data Standing {
  day: Date,
  age: Int,
  stage: Stage,
  status: Status,
  missing: List<Seat>,
  reason: Text,
  spot: Spot = :unlimited,
  skipped_by: Text? = none,  // the names of those who have skipped it
}

pub fn Standing.new(
  club_ages: Ages,
  child_name: Str,
  born: Date,
  day: Date,
  voices: [Voice],
) -> Standing {
  claim result.follows_from(Facts {
    club_ages,
    born,
    day,
    parents: joint_answer(said(:parent, :no, voices), said(:parent, :yes, voices)),
    own: joint_answer(said(:young_person, :no, voices), said(:young_person, :yes, voices)),
  })

  // No child is kept waiting with nobody to ask, or let in while an answer is missing.
  claim result.status is :blocked or (result.status is :allowed) == result.missing.is_empty()

  consent.Verdict { age, stage, status } = decide(club_ages, born, day, voices)
  missing = Seat.all.filter(seat => is_needed(seat, stage) and choice_of(seat, voices) is none)
  reason = match status {
    :allowed => "{who_said(:yes, stage, voices)} said yes"
    :blocked => "{who_said(:no, stage, voices)} said no"
    :waiting =>
      "Waiting for " + missing.map(seat => who_sits_in(seat, child_name, voices)).join(", and for ")
  }

  Standing { day, age, stage, status, missing, reason }
}

pub fn Standing.may_take_part(self) -> Bool {
  // Nobody is let in without complete consent, without a place where there's a limit, or to a
  // session that they're skipping.
  claim result
    == (@status is :allowed
      and @spot is not :reserve(_)
      and @spot is not :outside(_)
      and @skipped_by is none)

  @status is :allowed and @spot is :unlimited | :placed and @skipped_by is none
}

// A no is shown in place of a skip.
pub fn Standing.is_not_coming(self) -> Bool { @skipped_by is not none and @status is not :blocked }

pub fn Standing.is_waiting(self) -> Bool { @status is :waiting and @skipped_by is none }
pub fn Standing.waits_for(self, seat: Seat) -> Bool { @is_waiting() and @missing.has(seat) }

// This names only those whose answer counts.
fn who_said(choice: Choice, stage: Stage, voices: [Voice]) -> Text {
  counted = voices.filter(voice => is_needed(voice.seat, stage) and voice.choice == choice)
  counted.map(voice => voice.name).join(" and ")
}

fn who_sits_in(seat: Seat, child_name: Str, voices: [Voice]) -> Text {
  names = voices.filter(voice => voice.seat == seat).map(voice => voice.name)
  if not names.is_empty() { return names.join(" or ") }
  if seat is :parent { "a parent" } else { "{child_name}, who has no account yet" }
}

// ## What a standing has to be
// These repeat SPEC.md for the claims, so they mustn't call the code that decides.

// All that a standing depends on. `parents` is what the child's parents say between them.
pub data Facts { club_ages: Ages, born: Date, day: Date, parents: Choice?, own: Choice? }

pub spec fn joint_answer(has_no: Bool, has_yes: Bool) -> Choice? {
  if has_no { some(:no) } else if has_yes { some(:yes) } else { none }
}

spec fn Facts.needs_parent(self) -> Bool { age_on(@born, @day) < @club_ages.alone }
spec fn Facts.needs_child(self) -> Bool { age_on(@born, @day) >= @club_ages.agree }

pub spec fn Facts.status(self) -> Status {
  if @needs_parent() and @parents is some(:no) { return :blocked }
  if @needs_child() and @own is some(:no) { return :blocked }
  if @needs_parent() and @parents is none { return :waiting }
  if @needs_child() and @own is none { return :waiting }
  :allowed
}

// Whether a no from this seat would block the session by itself.
pub spec fn Facts.would_be_blocked_by(self, seat: Seat) -> Bool {
  lone_no = match seat {
    :parent => Facts { ..self, parents: :no, own: none }
    :young_person => Facts { ..self, parents: none, own: :no }
  }

  lone_no.status() is :blocked
}

// This covers all but the wording of the `reason`, the `spot` and the skip.
pub spec fn Standing.follows_from(self, facts: Facts) -> Bool {
  @day == facts.day
    and @age == age_on(facts.born, facts.day)
    and (@stage is not :decides_alone) == facts.needs_parent()
    and (@stage is not :parent_decides) == facts.needs_child()
    and @status == facts.status()
    and @missing.has(:parent) == (facts.needs_parent() and facts.parents is none)
    and @missing.has(:young_person) == (facts.needs_child() and facts.own is none)
}
