// A paper that others need has to come early, and may run out while they're awaited. Months differ
// in length, so it may last until one submission date and not until the next.
import ./bundles { Bundle }
import ./chains { Chained }
import ./conflicts { Limit }
import ./days { Day }
import ./requirements { Requirement }

// The paper of `card` would run out before that of `end` could come.
pub data Lapse { card: Requirement, end: Requirement }

pub fn Lapse.blames(self, card: Requirement) -> Bool { card == @card or card == @end }

// The submission dates that are tried, which include both ends.
pub data Search { first: Day, last: Day }

const most_days_ahead = 365

// A limit that ends before the first day has a conflict of its own, so it doesn't end the search.
pub fn search_within(limits: [Limit]) -> Search {
  first = limits.map(it => it.days.first).max() else panic("today is always a limit")
  var last: Day = first + most_days_ahead
  for limit in limits {
    if limit.days.last is some(end) and first <= end < last { last = end }
  }

  Search { first, last }
}

// The first day until which all of these papers can last.
pub fn Search.first_day_for(self, chained: [Chained]) -> Day? {
  for day in @first..@last + 1 {
    if chained.all(it => it.can_last_until(day)) { return day }
  }

  none
}

// A paper that lasts until some days and not others is only to blame if those like it never agree.
pub fn find(bundle: Bundle, chained: [Chained], search: Search) -> List<Lapse> {
  hopeful = chained.filter(it => search.first_day_for([it]) is not none)
  blamed = if search.first_day_for(hopeful) is none {
    chained.filter(it => search.has_a_day_too_late_for(it))
  } else {
    chained.filter(it => search.first_day_for([it]) is none)
  }

  blamed.map(it => Lapse { card: it.card, end: bundle.requirements[it.end] })
}

fn Search.has_a_day_too_late_for(self, one: Chained) -> Bool {
  for day in @first..@last + 1 {
    if not one.can_last_until(day) { return true }
  }

  false
}
