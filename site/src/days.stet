// Days, lengths of time, and the stretches of days that they make.
import json { Json }
import time
import zone

// A day is a count from 1 January 1970, so that planning is plain arithmetic.
pub type Day = time.DayNumber

// A day that someone typed. A year outside this range is a slip, such as 0027 for 2027.
pub type EnteredDay = Int where -25_567 <= it <= 84_005, "must be in the years 1900 to 2199"

pub type WaitCount = Int where 0 <= it <= 999
pub type WaitUnit = days | weeks

// The time from applying for a paper to having it in hand.
pub data Wait { count: WaitCount, unit: WaitUnit }
pub Wait is Json

pub fn Wait.days(self) -> Int {
  claim if @unit == :days { result == @count } else { result == 7 * @count }

  if @unit == :weeks { @count * 7 } else { @count }
}

pub type LifespanCount = Int where 1 <= it <= 999
pub type LifespanUnit = days | months | years

// How long a paper is accepted for, once it has been issued.
pub data Lifespan { count: LifespanCount, unit: LifespanUnit }
pub Lifespan is Json

// The day of issue is the first of the lifespan, so six months from 8 January end on 7 July. Some
// offices allow a day more, but a plan shouldn't count on it.
pub fn Lifespan.last_day(self, issued: Day) -> Day {
  claim result >= issued
  claim result == min(@first_day_after(issued) - 1, end_of_calendar)

  next = match @unit {
    :days => Day.of(issued + @count)
    :months => months_after(issued, @count)
    :years => months_after(issued, @count * 12)
  }

  // A lifespan that runs off the end of the calendar covers all that's left of it.
  if next is some(day) { max(issued, day - 1) } else { end_of_calendar }
}

// What a lifespan means, by the calendar.
spec fn Lifespan.first_day_after(self, issued: Day) -> Int {
  match @unit {
    :days => issued + @count
    :months => same_day_of_month(issued, @count)
    :years => same_day_of_month(issued, 12 * @count)
  }
}

// A month that's too short to have that day gives its last.
spec fn same_day_of_month(day: Day, months_later: Size) -> Int {
  start = time.date_of_epoch_day(day)
  months = start.year * 12 + start.month - 1 + months_later
  (year, month) = (months / 12, months % 12 + 1)
  if year > 9999 { return end_of_calendar + 1 }
  time.epoch_day(time.Date { year, month, day: min(start.day, time.days_in_month(year, month)) })
}

// This is why it's safe to apply later than planned, though months differ in length.
pub proof fn issued_later_never_ends_sooner(lifespan: Lifespan, earlier: Day, later: Day) {
  require earlier <= later
  claim lifespan.last_day(earlier) <= lifespan.last_day(later)

  months = if lifespan.unit == :years { lifespan.count * 12 } else { lifespan.count }
  one = date_of(earlier).plus_months(months) else return
  other = date_of(later).plus_months(months) else return
  time.epoch_day_is_monotonic(other, one)
}

pub const start_of_calendar = -719_528
const end_of_calendar = 2_932_896

fn months_after(day: Day, months: Int) -> Day? {
  claim if months > 0 and result is some(later) { later > day }

  date_of(day).plus_months(months).map(date => date.day_number())
}

// A stretch of days that includes both of its ends. One with no last day goes on for good.
pub data Period { first: Day, last: Day? }

pub fn Period.has(self, day: Day) -> Bool { @first <= day and not @ends_before(day) }

pub fn Period.ends_before(self, day: Day) -> Bool { @last is some(last) and last < day }

pub fn Period.overlap(self, other: Period) -> Period {
  claim every day: Day { result.has(day) == (@has(day) and other.has(day)) }

  first = max(@first, other.first)
  last = @last else return Period { first, last: other.last }
  Period { first, last: min(last, other.last else last) }
}

pub fn date_of(day: Day) -> time.Date {
  claim result.day_number() == day

  time.Date.from_day_number(day)
}

// From 0 for Monday to 6 for Sunday.
pub type Weekday = Int where 0 <= it <= 6

pub const friday = 4

// 1 January 1970 was a Thursday.
pub fn weekday_of(day: Day) -> Weekday { (day + 3).floor_mod(7) }

// 3 January 1970, which is day 2, was a Saturday.
pub spec fn is_weekend(day: Int) -> Bool { day.floor_mod(7) == 2 or day.floor_mod(7) == 3 }

// The calendar calls Saturday 6 and Sunday 7.
pub proof fn weekends_follow_the_calendar(day: Day) {
  claim is_weekend(day) == (date_of(day).weekday() >= 6)
}

// A month is always written as a word, since 03/04 means different days in different countries.
pub fn short(day: Day) -> Text { written("%-d %b %Y", day) }

pub fn long(day: Day) -> Text { written("%-d %B %Y", day) }

pub fn written(pattern: Str, day: Day) -> Text { zone.format(pattern, date_of(day).start_of_day()) }

pub fn count_text(count: Int) -> Text { count.with_noun("day", "days") }

pub fn Wait.text(self) -> Text { length_text(@count, @unit.name) }

pub fn Lifespan.text(self) -> Text { length_text(@count, @unit.name) }

pub fn length_text(count: Int, units: Str) -> Text {
  count.with_noun(units.strip_suffix("s") else units, units)
}
