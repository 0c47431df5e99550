// The days of one week, as links, with a dot for each session.
import icons { Icon }
import locale
import time { Date }

// `sessions` has a date once for each session that's on it.
pub view WeekStrip(chosen: Date, today: Date, sessions: List<Date>) {
  monday = chosen.monday()

  <nav class="week" aria-label="Days of the week">
    if chosen.plus_days(-7) is some(day) {
      <a class="button ghost icon" href="/calendar?date={day}" aria-label="Previous week">
        <Icon name={icons.chevron_left}/>
      </a>
    }
    for day in monday.through(monday.plus_days(6) else chosen) key day.day_number() {
      count = sessions.count(it => it == day)
      <a
        class="day"
        class.today={day == today}
        href="/calendar?date={day}"
        aria-label="{locale.date(day)}, {count.with_noun("session", "sessions")}"
        aria-current={if day == chosen { "date" }}
      >
        <small>{locale.date(day, :short_weekday)}</small>
        <b>"{day.day}"</b>
        <span class="dots">{"•".repeat(min(count, 3))}</span>
      </a>
    }
    if chosen.plus_days(7) is some(day) {
      <a class="button ghost icon" href="/calendar?date={day}" aria-label="Next week">
        <Icon name={icons.chevron_right}/>
      </a>
    }
  </nav>
}
