fn age(born: Str, day: Str) -> Int {
  age_on(Date.parse(born) else never, Date.parse(day) else never)
}

expect age("2015-03-17", "2027-03-16") == 11
expect age("2015-03-17", "2027-03-17") == 12
expect age("2015-12-31", "2027-01-01") == 11

// A birthday on February 29, in a common year and in a leap year.
expect age("2012-02-29", "2027-02-28") == 14
expect age("2012-02-29", "2027-03-01") == 15
expect age("2012-02-29", "2028-02-29") == 16

test "an age agrees with the standard library's count of months" (born: Date, day: Date) {
  if born <= day { expect age_on(born, day) == born.months_until(day) / 12 }
}
