import time
import ./days { EnteredDay }

pub fn day(date: Str) -> EnteredDay {
  (time.Date.parse(date) else panic("a test's date should be a real one")).day_number()
}
