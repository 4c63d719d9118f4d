// Times the applications of a bundle whose dates don't conflict.
import ./bundles { Bundle, Dates, SpareDays }
import ./conflicts
import ./days { Day, EnteredDay, Period }
import ./papers { Paper, Terms }

// It's possible to apply from `soonest`, and in time until `latest`. The plan says `best`.
pub data DaysToApply { soonest: Day, best: Day, latest: Day }

// `apply` is none for a paper that has been applied for already.
pub data Timing { paper: Paper, apply: DaysToApply?, valid: Period }

pub fn Timing.is_delayed(self) -> Bool { @apply is some(apply) and apply.best > apply.soonest }

// `day` is the submission date, and `window` has the days on which it could be instead.
pub data Plan { day: Day, window: Period, timings: List<Timing> }

pub fn Plan.delayed_until(self, paper: Paper) -> Day? {
  timing = try @timings.first_where(it => it.paper == paper and it.is_delayed())
  timing.apply?.best
}

// The plan counts on these coming today, though nobody knows when they will.
pub fn Plan.late_papers(self, today: Day) -> List<Paper> {
  claim every it in @timings { result.has(it.paper) == it.paper.is_late(today) }
  claim result.is_empty() == not any it in @timings { it.paper.is_late(today) }

  @timings.map(it => it.paper).filter(paper => paper.is_late(today))
}

pub fn make(bundle: Bundle, today: EnteredDay) -> Plan {
  proved require conflicts.find(bundle, today) returns _
  proved require conflicts.find(bundle, today).is_empty()
  claim result.window.has(result.day)

  day = submission_day(bundle, today)
  prove every it in bundle.requirements { it.paper.reach(today).has(day) }
  spare_days = usable_spare_days(bundle.dates, day)
  timings = bundle.requirements.map(it => time_paper(it.paper, today, day, spare_days))
  prove every timing in timings { timing.valid.has(day) }
  window = shared_window(timings, Period { first: today, last: bundle.dates.deadline })
  Plan { day, window, timings }
}

fn submission_day(bundle: Bundle, today: EnteredDay) -> Day {
  claim if bundle.dates.chosen_day is some(day) {
    result == day
  } else {
    result >= today
      and (every it in bundle.requirements { it.paper.reach(today).first <= result })
      and (result == today
        or any it in bundle.requirements { it.paper.reach(today).first == result })
  }

  if bundle.dates.chosen_day is some(day) { return day }
  slowest = bundle.requirements.map(it => it.paper.reach(today).first).max()
  max(today, slowest else today)
}

// Nothing can be sent after the deadline, so it's no use for a paper to last beyond it.
fn usable_spare_days(dates: Dates, submit_on: Day) -> SpareDays {
  deadline = dates.deadline else return dates.spare_days
  min(dates.spare_days, deadline - submit_on)
}

fn time_paper(paper: Paper, today: EnteredDay, submit_on: Day, spare_days: SpareDays) -> Timing {
  if paper.progress is not :needed {
    return Timing { paper, apply: none, valid: paper.reach(today) }
  }

  apply = days_to_apply(paper.terms, today, submit_on, spare_days)
  Timing { paper, apply, valid: paper.terms.validity_from(apply.best + paper.terms.wait.days()) }
}

// Applying early leaves the most room for a slow office, so an application is put off only for as
// long as its paper would run out too soon.
fn days_to_apply(
  terms: Terms,
  today: EnteredDay,
  submit_on: Day,
  spare_days: SpareDays,
) -> DaysToApply {
  claim result.soonest == terms.first_day_to_apply(today)
  claim result.latest + terms.wait.days() == submit_on
  claim result.soonest <= result.best <= max(result.soonest, result.latest)
  claim result.best >= result.latest or not is_too_early(terms, result.best, submit_on, spare_days)
  claim every day: Day {
    if result.soonest <= day < result.best { is_too_early(terms, day, submit_on, spare_days) }
  }

  soonest = terms.first_day_to_apply(today)
  latest = submit_on - terms.wait.days()
  var best: Day = soonest
  while best < latest and is_too_early(terms, best, submit_on, spare_days) { best += 1 }

  DaysToApply { soonest, best, latest }
}

fn is_too_early(terms: Terms, applied: Day, submit_on: Day, spare_days: SpareDays) -> Bool {
  terms.validity_from(applied + terms.wait.days()).ends_before(submit_on + spare_days)
}

fn shared_window(timings: [Timing], allowed: Period) -> Period {
  claim every day: Day {
    result.has(day) == (allowed.has(day) and every it in timings { it.valid.has(day) })
  }

  var window = allowed
  for timing in timings { window = window.overlap(timing.valid) }

  window
}
