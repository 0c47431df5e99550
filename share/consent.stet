// The rule at the heart of the app: given a child's age and what their family has said, may they
// take part?
import time { Date }
import ./ages { Ages, Stage, age_on, birthday_in }

// The two ways in which an account can belong to a child's record.
pub type Seat = parent | young_person

pub type Choice = yes | no

// A yes ends for good when its giver can no longer take it back. These are the ways.
pub type Cause = account_disabled | account_unlinked | child_left

// One person in a child's family, and their latest answer, if they've given one.
pub data Voice { name: Text, seat: Seat, choice: Choice? }

pub type Status = allowed | waiting | blocked

pub table is_needed(seat: Seat, stage: Stage) -> Bool {
  :parent       | :decides_alone  => false
  :young_person | :parent_decides => false
  _             | _               => true
}

// What the people in one seat say between them. One parent's no outweighs another's yes.
pub fn choice_of(seat: Seat, voices: [Voice]) -> Choice? {
  if voices.any(voice => voice.seat == seat and voice.choice is some(:no)) { return :no }
  if voices.any(voice => voice.seat == seat and voice.choice is some(:yes)) { return :yes }
  none
}

// Where a child stands on one date.
pub data Verdict { age: Int, stage: Stage, status: Status }

pub fn decide(club_ages: Ages, born: Date, day: Date, voices: [Voice]) -> Verdict {
  spec needs_parent = age_on(born, day) < club_ages.alone
  spec needs_child = age_on(born, day) >= club_ages.agree

  // An activity is blocked exactly when someone whose answer is needed has said no.
  claim (result.status is :blocked)
    == ((needs_parent and said(:parent, :no, voices))
      or (needs_child and said(:young_person, :no, voices)))

  // Otherwise it's allowed exactly when every yes that's needed has been given.
  claim (result.status is :allowed)
    == (result.status is not :blocked
      and (not needs_parent or said(:parent, :yes, voices))
      and (not needs_child or said(:young_person, :yes, voices)))

  // Silence is never a yes, whatever the two ages are.
  claim if result.status is :allowed {
    any voice in voices { voice.choice is some(:yes) }
  }

  // The stage that's shown, and that `is_needed` goes by, asks for those same answers.
  claim is_needed(:parent, result.stage) == needs_parent
  claim is_needed(:young_person, result.stage) == needs_child

  age = age_on(born, day)
  stage = club_ages.stage_at(age)
  Verdict { age, stage, status: status_at(stage, voices) }
}

pub fn status_at(stage: Stage, voices: [Voice]) -> Status {
  combine(stage, parent: choice_of(:parent, voices), child: choice_of(:young_person, voices))
}

table combine(stage: Stage, parent: Choice?, child: Choice?) -> Status {
  :parent_decides | some(:no)  | _          => :blocked
  :parent_decides | some(:yes) | _          => :allowed
  :both_agree     | some(:no)  | _          => :blocked
  :both_agree     | _          | some(:no)  => :blocked
  :both_agree     | some(:yes) | some(:yes) => :allowed
  :decides_alone  | _          | some(:no)  => :blocked
  :decides_alone  | _          | some(:yes) => :allowed
  _               | _          | _          => :waiting
}

pub spec fn said(seat: Seat, choice: Choice, voices: [Voice]) -> Bool {
  any voice in voices { voice.seat == seat and voice.choice == some(choice) }
}

// From the birthday when a child decides alone, nothing that a parent says makes any difference.
pub proof fn parents_stop_counting(
  club_ages: Ages,
  born: Date,
  day: Date,
  voices: [Voice],
  other_voices: [Voice],
) {
  require birthday_in(born, Int(born.year) + club_ages.alone) is some(birthday) and day >= birthday
  require said(:young_person, :yes, voices) == said(:young_person, :yes, other_voices)
  require said(:young_person, :no, voices) == said(:young_person, :no, other_voices)
  claim decide(club_ages, born, day, voices).status
    == decide(club_ages, born, day, other_voices).status
}
