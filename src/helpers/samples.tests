// Plain values that the tests share. A scene starts on Monday 2027-03-01.
import time { Date, TimeOfDay }
import ../../share/child { Details }
import ../../share/terms { Repeat, Schedule, Terms }

pub fn day(text: Str) -> Date { Date.parse(text) else never }
pub fn march(number: Int) -> Date { Date.of(2027, 3, number) else never }

pub fn terms_of(title: Str, first: Str, repeat: Repeat = :once, until: Str = "") -> Terms {
  starts = TimeOfDay.of(18, 30, 0) else never
  schedule = Schedule { first_day: day(first), starts, repeat, until: Date.parse(until) }
  Terms { title, place: "The hall", schedule }
}

// This runs on five Wednesdays: March 3, 10, 17, 24 and 31.
pub fn climbing() -> Terms { terms_of("Climbing", "2027-03-03", :weekly, "2027-03-31") }

// She turns 12, the age for also agreeing, on the day of the third climbing session.
pub fn maya() -> Details { Details { name: "Maya", born: day("2015-03-17") } }

// He turns 16, the age for deciding alone, on the day of the fourth.
pub fn theo() -> Details { Details { name: "Theo", born: day("2011-03-24") } }

// A parent decides for these two throughout.
pub fn ivy() -> Details { Details { name: "Ivy", born: day("2017-06-01") } }
pub fn jon() -> Details { Details { name: "Jon", born: day("2016-06-01") } }
