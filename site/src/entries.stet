// What the forms share, as they turn what was typed into what's saved.
import time
import unicode
import ./days { EnteredDay }

// A sentence that tells the coach what to put right.
pub data Mistake { text: Text }

pub fn required_text(typed: Str, prompt: Str) -> Text {
  text = unicode.trim(typed)
  if text.is_empty() { fail Mistake { text: prompt } }
  text
}

pub fn optional_day(typed: time.Date?) -> EnteredDay? {
  date = try typed
  day = EnteredDay.of(date.day_number())
    else fail Mistake { text: "Check the year of {days.long(date.day_number())}." }
  day
}

pub fn shown_date(day: EnteredDay?) -> time.Date? { days.date_of(try day) }

pub spec fn is_day(typed: time.Date?, day: EnteredDay?) -> Bool {
  date = typed else return day is none
  day is some(number) and date.day_number() == number
}
