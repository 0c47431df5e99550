// What an activity is, whom it's for, and where and when it runs. This is what people say yes or no
// to.
import time { Date, TimeOfDay }

// A form shows the message that follows each `where`.
pub type Title = Text
  where not it.is_blank() and it.char_count() <= 80, "Enter a title of up to 80 characters."

pub type Place = Text
  where not it.is_blank() and it.char_count() <= 120, "Enter a place of up to 120 characters."

pub type Paragraph = Text where it.char_count() <= 2_000, "Keep this to 2,000 characters."

pub type Repeat = once | daily | weekly

// `until` is ignored for an activity that runs once.
pub data Schedule {
  first_day: Date,
  starts: TimeOfDay,
  repeat: Repeat = :once,
  until: Date? = none,
}
  where repeat is :once
      or (until is some(last) and 0 <= last.day_number() - first_day.day_number() <= 366),
    "Choose a last day that's within a year after the first."

pub type AgeLimit = Int where 0 <= it <= 25, "Choose an age from 0 to 25."

// Both ages are included, and either may be left open.
pub data AgeRange { youngest: AgeLimit? = none, oldest: AgeLimit? = none }
  where youngest is not some(low) or oldest is not some(high) or low <= high,
    "The youngest age can't be above the oldest."

pub data Terms {
  title: Title,
  place: Place,
  description: Paragraph = "",
  schedule: Schedule,
  age_range: AgeRange = AgeRange {},
}

pub fn AgeRange.has(self, age: Int) -> Bool {
  (@youngest is not some(low) or age >= low) and (@oldest is not some(high) or age <= high)
}

// The date of each session, in order.
pub fn Schedule.days(self) -> List<Date> {
  claim every day: Date { result.has(day) == @runs_on(day) }

  last = @until else @first_day
  match @repeat {
    :once => [@first_day]
    :daily => @first_day.through(last)
    :weekly => @first_day.through(last).filter(day => day.weekday() == @first_day.weekday())
  }
}

pub spec fn Schedule.runs_on(self, day: Date) -> Bool {
  if @repeat is :once { return day == @first_day }
  @until is some(last)
    and @first_day <= day
    and day <= last
    and (@repeat is :daily or day.weekday() == @first_day.weekday())
}
