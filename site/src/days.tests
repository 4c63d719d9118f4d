import ./helpers { day }

fn ends(count: LifespanCount, unit: LifespanUnit, issued: Str) -> Text {
  short(Lifespan { count, unit }.last_day(day(issued)))
}

test "the day of issue is the first day of a lifespan" {
  expect ends(1, :days, "2027-01-08") == "8 Jan 2027"
  expect ends(90, :days, "2027-01-08") == "7 Apr 2027"
  expect ends(6, :months, "2027-01-08") == "7 Jul 2027"
  expect ends(2, :years, "2027-01-01") == "31 Dec 2028"
}

test "a short month never stretches a lifespan" {
  expect ends(6, :months, "2026-08-31") == "27 Feb 2027"
  expect ends(1, :years, "2028-02-29") == "27 Feb 2029"
  expect ends(1, :months, "2028-02-01") == "29 Feb 2028"
}

test "a paper that's issued later never runs out sooner" (lifespan: Lifespan, issued: EnteredDay) {
  expect lifespan.last_day(issued) <= lifespan.last_day(issued + 1)
}

test "a period has both of its ends" {
  expect [4, 5, 7, 8].map(it => Period { first: 5, last: 7 }.has(it)) == [false, true, true, false]
  expect Period { first: 5, last: none }.has(1_000_000)
}

test "the limits on days are the dates that they're said to be" {
  expect long(-25_567) == "1 January 1900" and long(84_005) == "31 December 2199"
  expect long(end_of_calendar) == "31 December 9999"
}

expect Wait { count: 1, unit: :weeks }.text() == "1 week"
expect Lifespan { count: 6, unit: :months }.text() == "6 months"

test "the days of the week are the calendar's" (any_day: Day) {
  expect weekday_of(any_day) + 1 == date_of(any_day).weekday()
  expect weekday_of(day("2027-03-05")) == friday
}
