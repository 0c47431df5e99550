// How old a child is on a date, and so whose answers they need then.
import time { Date }

pub type Age = Int where 1 <= it <= 25, "Choose an age from 1 to 25."

// The club's two ages. If they're equal, the decision passes straight from parent to child.
pub data Ages { agree: Age, alone: Age }
  where agree <= alone, "The age for deciding alone can't be below the age for also agreeing."

pub type Stage = parent_decides | both_agree | decides_alone

// Someone born on February 29 has their birthday on March 1 in a year that has no such day.
pub fn birthday_in(born: Date, year: Int) -> Date? {
  Date.of(year, born.month, born.day) else Date.of(year, 3, 1)
}

// A child's age in whole years.
pub fn age_on(born: Date, day: Date) -> Int {
  years = Int(day.year) - born.year
  is_before_birthday = day.month < born.month or (day.month == born.month and day.day < born.day)
  if is_before_birthday { years - 1 } else { years }
}

pub fn Ages.stage_at(self, age: Int) -> Stage {
  if age >= @alone { :decides_alone } else if age >= @agree { :both_agree } else { :parent_decides }
}

// A child reaches each age on that birthday, and not a day sooner or later.
pub proof fn age_changes_on_the_birthday(born: Date, age: Age, day: Date) {
  claim if birthday_in(born, Int(born.year) + age) is some(birthday) {
    (age_on(born, day) >= age) == (day >= birthday)
  }
}

pub proof fn nothing_follows_the_eve(day: Date, eve: Date, other: Date) {
  require day.plus_days(-1) == eve
  claim (other < day) == (other <= eve)

  time.epoch_day_is_monotonic(other, day)
}

// An age that's reached overnight is reached on that birthday.
pub proof fn reached_on_a_birthday(born: Date, age: Age, day: Date, eve: Date) {
  require day.plus_days(-1) == eve
  claim (age_on(born, eve) >= age) == (age_on(born, day) >= age)
    or (day.year == born.year + age and birthday_in(born, day.year) == day)

  if birthday_in(born, Int(born.year) + age) is some(birthday) {
    nothing_follows_the_eve(day, eve, birthday)
  }
}
