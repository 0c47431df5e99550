fn days_of(repeat: Repeat, first: Str, last: Str) -> List<Text> {
  schedule = Schedule {
    first_day: Date.parse(first) else never,
    starts: TimeOfDay.from_ms_since_midnight(0),
    repeat,
    until: Date.parse(last),
  }

  schedule.days().map(day => "{day}")
}

expect days_of(:once, "2027-03-03", "2027-03-20") == ["2027-03-03"]
expect days_of(:daily, "2028-02-28", "2028-03-01") == ["2028-02-28", "2028-02-29", "2028-03-01"]
expect days_of(:weekly, "2027-03-03", "2027-03-16") == ["2027-03-03", "2027-03-10"]
expect days_of(:weekly, "2027-03-03", "2027-03-17") == ["2027-03-03", "2027-03-10", "2027-03-17"]
expect days_of(:weekly, "2027-03-03", "2027-03-03") == ["2027-03-03"]
