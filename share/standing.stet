// Where a child stands for one session, and why, in words.
import time { Date }
import ./ages { Ages, Stage }
import ./child { Details }
import ./consent { Choice, Seat, Status, Voice, choice_of, decide, is_needed }

// `missing` has the seats whose answer is needed and hasn't been given.
pub data Standing {
  day: Date,
  age: Int,
  stage: Stage,
  status: Status,
  missing: List<Seat>,
  reason: Text,
}

pub fn Standing.new(club_ages: Ages, details: Details, day: Date, voices: [Voice]) -> Standing {
  consent.Verdict { age, stage, status } = decide(club_ages, details.born, day, voices)
  missing = Seat.all.filter(seat => is_needed(seat, stage) and choice_of(seat, voices) is none)
  reason = match status {
    :allowed => "{who_said(:yes, stage, voices)} said yes"
    :blocked => "{who_said(:no, stage, voices)} said no"
    :waiting => "Waiting for "
      + missing.map(seat => who_sits_in(seat, details.name, voices)).join(", and for ")
  }

  Standing { day, age, stage, status, missing, reason }
}

pub fn Standing.waits_for(self, seat: Seat) -> Bool { @status is :waiting and @missing.has(seat) }

// This names only those whose answer counts.
fn who_said(choice: Choice, stage: Stage, voices: [Voice]) -> Text {
  counted = voices.filter(voice => is_needed(voice.seat, stage) and voice.choice == choice)
  counted.map(voice => voice.name).join(" and ")
}

fn who_sits_in(seat: Seat, child_name: Str, voices: [Voice]) -> Text {
  names = voices.filter(voice => voice.seat == seat).map(voice => voice.name)
  if not names.is_empty() { return names.join(" or ") }
  if seat is :parent { "a parent" } else { "{child_name}, who has no account yet" }
}
