// How dates and schedules are shown.
import locale
import time { Date }
import ../../share/terms { Schedule }

pub fn short_date(day: Date) -> Text { locale.date(day, :month_and_day) }

pub fn date_range(first: Date, last: Date) -> Text {
  if first == last { return locale.date(first) }
  start = if first.year == last.year { short_date(first) } else { locale.date(first) }
  "{start} to {locale.date(last)}"
}

pub fn describe(schedule: Schedule) -> Text {
  (first, starts) = (schedule.first_day, locale.time(schedule.starts))
  range = date_range(first, schedule.days().last() else first)
  match schedule.repeat {
    :once => "{locale.date(first, :weekday)}, {range} at {starts}"
    :daily => "Every day at {starts}, {range}"
    :weekly => "Every {locale.date(first, :weekday)} at {starts}, {range}"
  }
}

// A leaf from a calendar, with the month above the day.
pub view DateLeaf(day: Date) {
  <span class="date-leaf" role="img" aria-label={locale.date(day, :long)}>
    <span>{locale.date(day, :short_month)}</span>
    <b>"{day.day}"</b>
  </span>
}
