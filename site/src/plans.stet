// Times the applications of a bundle whose dates don't conflict.
import ./bundles { Bundle, SpareDays }
import ./days { Day, EnteredDay, Period }
import ./papers { Paper, Terms }

// It's possible to apply from `soonest`, and in time until `latest`. The plan says `best`.
pub data DaysToApply { soonest: Day, best: Day, latest: Day }

// `apply` is none for a paper that has been applied for already.
pub data Timing { paper: Paper, apply: DaysToApply?, valid: Period }

pub fn Timing.is_delayed(self) -> Bool { @apply is some(apply) and apply.best > apply.soonest }

// `day` is the submission date, and `window` has the days on which it could be instead.
pub data Plan { day: Day, window: Period, timings: List<Timing> }

pub fn make(bundle: Bundle, today: EnteredDay) -> Plan {
  day = submission_day(bundle, today)
  timings = bundle.requirements.map(it => time_paper(it.paper, today, day, bundle.dates.spare_days))
  window = shared_window(timings, Period { first: today, last: bundle.dates.deadline })
  Plan { day, window, timings }
}

fn submission_day(bundle: Bundle, today: EnteredDay) -> Day {
  if bundle.dates.chosen_day is some(day) { return day }
  slowest = bundle.requirements.map(it => it.paper.reach(today).first).max()
  max(today, slowest else today)
}

fn time_paper(paper: Paper, today: EnteredDay, submit_on: Day, spare_days: SpareDays) -> Timing {
  if paper.progress is not :needed {
    return Timing { paper, apply: none, valid: paper.reach(today) }
  }

  apply = days_to_apply(paper.terms, today, submit_on, spare_days)
  Timing { paper, apply, valid: paper.terms.validity_from(apply.best + paper.terms.wait.days()) }
}

// Applying early leaves the most room for a slow office, so an application is put off only for as
// long as its paper would run out too soon.
fn days_to_apply(
  terms: Terms,
  today: EnteredDay,
  submit_on: Day,
  spare_days: SpareDays,
) -> DaysToApply {
  wait = terms.wait.days()
  soonest = terms.first_day_to_apply(today)
  latest = submit_on - wait
  var best: Day = soonest
  while best < latest and terms.validity_from(best + wait).ends_before(submit_on + spare_days) {
    best += 1
  }

  DaysToApply { soonest, best, latest }
}

fn shared_window(timings: [Timing], allowed: Period) -> Period {
  var window = allowed
  for timing in timings { window = window.overlap(timing.valid) }

  window
}
