// Finds the dates that can't be reconciled. Stretches of days have a day in common unless one of
// them ends before another begins, so if they have none, there's always a pair to blame.
import ./bundles { Dates }
import ./chains { Chained }
import ./days { Day, EnteredDay, Period }
import ./papers { Paper }

pub type Source = paper(Paper) | today | chosen_day | deadline

// The days on which one source would let the bundle be submitted.
pub data Limit { source: Source, days: Period }

// `ending` is over before any of `too_late` begins.
pub data Conflict { ending: Limit, too_late: List<Limit> }

pub fn Conflict.is_past(self) -> Bool { @too_late.any(limit => limit.source is :today) }

pub fn Conflict.has_a_set_date(self) -> Bool {
  ([@ending] + @too_late).any(limit => limit.source is :chosen_day | :deadline)
}

// What's over already conflicts with all that's to come, so it alone is to blame.
pub fn Conflict.papers(self) -> List<Paper> {
  blamed: List<Limit> = if @is_past() { [@ending] } else { [@ending] + @too_late }
  blamed.filter_map(limit => if limit.source is :paper(paper) { some(paper) } else { none })
}

pub fn find(all: [Limit]) -> List<Conflict> {
  claim every it in result { it.too_late.size > 0 }
  claim if result.first() is some(it) { it.ending.days.ends_before(it.too_late[0].days.first) }

  // Every pair that conflicts is named.
  claim every one in all {
    every other in all {
      if one.days.ends_before(other.days.first) {
        any it in result { it.ending == one and it.too_late.has(other) }
      }
    }
  }

  claim every it in result {
    all.has(it.ending) and every other in it.too_late {
      all.has(other) and it.ending.days.ends_before(other.days.first)
    }
  }

  all.map(ending => conflict_of(ending, all)).filter(conflict => not conflict.too_late.is_empty())
}

fn conflict_of(ending: Limit, all: [Limit]) -> Conflict {
  Conflict { ending, too_late: all.filter(other => ending.days.ends_before(other.days.first)) }
}

pub fn limits(chained: [Chained], dates: Dates, today: EnteredDay) -> List<Limit> {
  chained.map(it => Limit { source: :paper(it.card.paper), days: it.reach })
    + calendar_limits(dates, today)
}

fn calendar_limits(dates: Dates, today: Day) -> List<Limit> {
  var found: List<Limit> = [Limit { source: :today, days: Period { first: today, last: none } }]
  if dates.chosen_day is some(day) {
    found.push(Limit { source: :chosen_day, days: Period { first: day, last: day } })
  }

  if dates.deadline is some(day) {
    found.push(Limit {
      source: :deadline,
      days: Period { first: days.start_of_calendar, last: day },
    })
  }

  found
}
