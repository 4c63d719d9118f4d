// Times the applications of a bundle whose dates don't conflict.
import ./bundles { Dates, SpareDays }
import ./chains { Chained }
import ./days { Day, EnteredDay, Period }
import ./papers { Paper, Terms }
import ./requirements { Requirement }

// It's possible to apply from `soonest`, if the papers that it needs come as planned. Until
// `latest` it's in time, and so is every paper down the chain. The plan says `best`.
pub data DaysToApply { soonest: Day, best: Day, latest: Day }

// `id` is the requirement's. `apply` is none for a paper that has been applied for already.
pub data Timing { id: Int, paper: Paper, apply: DaysToApply?, valid: Period }

pub fn Timing.is_delayed(self) -> Bool { @apply is some(apply) and apply.best > apply.soonest }

// `day` is the submission date, and `window` has the days on which it could be instead. Each
// timing comes after those of the papers that it needs.
pub data Plan { day: Day, window: Period, timings: List<Timing> }

pub fn Plan.delayed_until(self, card: Requirement) -> Day? {
  timing = try @timings.first_where(it => it.id == card.id and it.is_delayed())
  timing.apply?.best
}

// The plan counts on these coming today, though nobody knows when they will.
pub fn Plan.late_papers(self, today: Day) -> List<Paper> {
  claim every it in @timings { result.has(it.paper) == it.paper.is_late(today) }
  claim result.is_empty() == not any it in @timings { it.paper.is_late(today) }

  @timings.map(it => it.paper).filter(paper => paper.is_late(today))
}

pub fn make(chained: [Chained], dates: Dates, today: EnteredDay, day: Day) -> Plan {
  claim result.window.has(result.day)

  spare_days = usable_spare_days(dates, day)
  var timings = List<Timing>()
  for it in chained {
    timings.push(time_paper(it, timings, today, day, spare_days))
  }

  window = shared_window(timings, Period { first: today, last: dates.deadline })
  Plan { day, window, timings }
}

// Nothing can be sent after the deadline, so it's no use for a paper to last beyond it.
fn usable_spare_days(dates: Dates, submit_on: Day) -> SpareDays {
  deadline = dates.deadline else return dates.spare_days
  min(dates.spare_days, deadline - submit_on)
}

fn time_paper(
  one: Chained,
  earlier: [Timing],
  today: EnteredDay,
  submit_on: Day,
  spare_days: SpareDays,
) -> Timing {
  (id, paper) = (one.card.id, one.card.paper)
  if paper.progress is not :needed { return Timing { id, paper, apply: none, valid: one.reach } }

  terms = paper.terms
  opening: Day = terms.first_day_to_apply(today)
  arrivals = earlier.filter(it => paper.waits_for(it.id, it.paper)).map(it => it.valid.first)
  soonest = max(opening, arrivals.max() else opening)
  apply = days_to_apply(terms, soonest, submit_on - one.days_to_end(), submit_on, spare_days)
  Timing { id, paper, apply, valid: terms.validity_from(apply.best + terms.wait.days()) }
}

// Applying early leaves the most room for a slow office, so an application is put off only for as
// long as its paper would run out too soon.
fn days_to_apply(
  terms: Terms,
  soonest: Day,
  latest: Day,
  submit_on: Day,
  spare_days: SpareDays,
) -> DaysToApply {
  claim result.soonest == soonest and result.latest == latest
  claim result.soonest <= result.best <= max(result.soonest, result.latest)
  claim result.best >= result.latest or not is_too_early(terms, result.best, submit_on, spare_days)
  claim every day: Day {
    if result.soonest <= day < result.best { is_too_early(terms, day, submit_on, spare_days) }
  }

  var best: Day = soonest
  while best < latest and is_too_early(terms, best, submit_on, spare_days) { best += 1 }

  DaysToApply { soonest, best, latest }
}

fn is_too_early(terms: Terms, applied: Day, submit_on: Day, spare_days: SpareDays) -> Bool {
  terms.validity_from(applied + terms.wait.days()).ends_before(submit_on + spare_days)
}

fn shared_window(timings: [Timing], allowed: Period) -> Period {
  claim every day: Day {
    result.has(day) == (allowed.has(day) and every it in timings { it.valid.has(day) })
  }

  var window = allowed
  for timing in timings { window = window.overlap(timing.valid) }

  window
}
