// Finds the dates that can't be reconciled. Stretches of days have a day in common unless one of
// them ends before another begins, so a bundle with no shared window always has a pair to blame.
import ./bundles { Bundle, Dates }
import ./days { Day, EnteredDay, Period }
import ./papers { Paper }

pub type Source = paper(Paper) | today | chosen_day | deadline

// The days on which one source would let the bundle be submitted.
pub data Limit { source: Source, days: Period }

// `ending` is over before any of `too_late` begins.
pub data Conflict { ending: Limit, too_late: List<Limit> }

pub fn find(bundle: Bundle, today: EnteredDay) -> List<Conflict> {
  all = limits(bundle, today)
  all.map(ending => conflict_of(ending, all)).filter(conflict => not conflict.too_late.is_empty())
}

fn conflict_of(ending: Limit, all: [Limit]) -> Conflict {
  Conflict { ending, too_late: all.filter(other => ending.days.ends_before(other.days.first)) }
}

pub fn limits(bundle: Bundle, today: EnteredDay) -> List<Limit> {
  bundle.requirements.map(requirement => limit_of(requirement.paper, today))
    + calendar_limits(bundle.dates, today)
}

pub fn limit_of(paper: Paper, today: EnteredDay) -> Limit {
  Limit { source: :paper(paper), days: paper.reach(today) }
}

fn calendar_limits(dates: Dates, today: Day) -> List<Limit> {
  var found: List<Limit> = [Limit { source: :today, days: Period { first: today, last: none } }]
  if dates.chosen_day is some(day) {
    found.push(Limit { source: :chosen_day, days: Period { first: day, last: day } })
  }

  if dates.deadline is some(day) {
    found.push(Limit {
      source: :deadline,
      days: Period { first: days.start_of_calendar, last: day },
    })
  }

  found
}
