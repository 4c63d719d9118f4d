// Times the applications of a bundle whose dates don't conflict.
import ./bundles { Dates, SpareDays }
import ./chains { Chained }
import ./days { Day, EnteredDay, Period }
import ./lapses
import ./papers { Paper, Terms }
import ./requirements { Requirement }

// It's possible to apply from `soonest`, if the papers that it needs come as planned. Until
// `latest` it's in time, and so is every paper down the chain. The plan says `best`. The paper's
// office is open on all three.
pub data DaysToApply { soonest: Day, best: Day, latest: Day }

// `id` is the requirement's. `apply` is none for a paper that has been applied for already.
pub data Timing { id: Int, paper: Paper, apply: DaysToApply?, valid: Period }

pub fn Timing.is_delayed(self) -> Bool { @apply is some(apply) and apply.best > apply.soonest }

// `day` is the submission date, and `window` has the days on which it could be instead. Each
// timing comes after those of the papers that it needs.
pub data Plan { day: Day, window: Period, timings: List<Timing> }

pub fn Plan.delayed_until(self, card: Requirement) -> Day? {
  timing = try @timings.first_where(it => it.id == card.id and it.is_delayed())
  timing.apply?.best
}

// The plan counts on these coming today, though nobody knows when they will.
pub fn Plan.late_papers(self, today: Day) -> List<Paper> {
  claim every it in @timings { result.has(it.paper) == it.paper.is_late(today) }
  claim result.is_empty() == not any it in @timings { it.paper.is_late(today) }

  @timings.map(it => it.paper).filter(paper => paper.is_late(today))
}

pub fn make(chained: [Chained], dates: Dates, today: EnteredDay, day: Day) -> Plan {
  proved require chains.are_timed(chained, today)
  proved require today <= day <= (dates.deadline else day) and day <= lapses.last_day_to_submit
  proved require every it in chained {
    it.reach.has(day) and it.could_end_by(day) and it.can_last_until(day)
  }

  claim result.day == day and result.is_timed(dates, today)
  claim result.timings.map(it => (it.id, it.paper))
    == chained.map(it => (it.card.id, it.card.paper))

  spare_days = usable_spare_days(dates, day)
  var timings = List<Timing>()
  for at, one in chained {
    invariant timings.size == at and every place, it in timings {
      it.is_for(chained[place], day)
        and it.is_timed(today, day, day + spare_days)
        and it.follows(timings, today)
    }

    timings.push(time_paper(one, timings, today, day, spare_days))
  }

  prove every at, it in timings { it.is_for(chained[at], day) and it.precedes(timings, day) }
  window = shared_window(timings, Period { first: today, last: dates.deadline })
  Plan { day, window, timings }
}

// Nothing can be sent after the deadline, so it's no use for a paper to last beyond it.
fn usable_spare_days(dates: Dates, submit_on: Day) -> SpareDays {
  deadline = dates.deadline else return dates.spare_days
  min(dates.spare_days, deadline - submit_on)
}

fn time_paper(
  one: Chained,
  earlier: [Timing],
  today: EnteredDay,
  submit_on: Day,
  spare_days: SpareDays,
) -> Timing {
  claim never panics
  proved require submit_on <= lapses.last_day_to_submit
  proved require one.reach.has(submit_on)
    and one.could_end_by(submit_on)
    and one.can_last_until(submit_on)
  proved require if one.card.paper.progress is :needed {
    one.card.paper.terms.first_day_to_apply(today) <= one.last_day_to_apply(submit_on)
  } else {
    one.reach == one.card.paper.reach(today)
  }

  proved require every it in earlier {
    if one.card.paper.waits_for(it.id, it.paper) {
      it.valid.first <= one.last_day_to_apply(submit_on)
    }
  }

  claim result.is_for(one, submit_on) and result.follows(earlier, today)
  claim result.is_timed(today, submit_on, submit_on + spare_days)

  (id, paper) = (one.card.id, one.card.paper)
  if paper.progress is not :needed { return Timing { id, paper, apply: none, valid: one.reach } }

  terms = paper.terms
  opening: Day = terms.first_day_to_apply(today)
  arrivals = earlier.filter(it => paper.waits_for(it.id, it.paper)).map(it => it.valid.first)
  soonest = terms.first_open_day(max(opening, arrivals.max() else opening))
  apply = days_to_apply(terms, soonest, one.last_day_to_apply(submit_on), submit_on, spare_days)
  Timing { id, paper, apply, valid: terms.validity_from(apply.best + terms.wait.days()) }
}

// Applying early leaves the most room for a slow office, so an application is put off only for as
// long as its paper would run out too soon.
fn days_to_apply(
  terms: Terms,
  soonest: Day,
  latest: Day,
  submit_on: Day,
  spare_days: SpareDays,
) -> DaysToApply {
  proved require soonest <= latest and not terms.is_shut(soonest) and not terms.is_shut(latest)
  claim result.soonest == soonest and result.latest == latest
  claim result.soonest <= result.best <= result.latest and not terms.is_shut(result.best)
  claim result.best >= result.latest or not is_too_early(terms, result.best, submit_on, spare_days)
  claim every day: Day {
    if result.soonest <= day < result.best and not terms.is_shut(day) {
      is_too_early(terms, day, submit_on, spare_days)
    }
  }

  var best: Day = soonest
  while best < latest and is_too_early(terms, best, submit_on, spare_days) {
    best = terms.first_open_day(best + 1)
  }

  DaysToApply { soonest, best, latest }
}

fn is_too_early(terms: Terms, applied: Day, submit_on: Day, spare_days: SpareDays) -> Bool {
  terms.validity_from(applied + terms.wait.days()).ends_before(submit_on + spare_days)
}

fn shared_window(timings: [Timing], allowed: Period) -> Period {
  claim every day: Day {
    result.has(day) == (allowed.has(day) and every it in timings { it.valid.has(day) })
  }

  var window = allowed
  for timing in timings { window = window.overlap(timing.valid) }

  window
}

pub spec fn Plan.is_timed(self, dates: Dates, today: EnteredDay) -> Bool {
  last_spare_day = min(@day + dates.spare_days, dates.deadline else (@day + dates.spare_days))
  @window.has(@day)
    and (every day: Day {
      @window.has(day)
        == (today <= day <= (dates.deadline else day)
          and every it in @timings { it.valid.has(day) })
    })
    and every it in @timings {
      it.is_timed(today, @day, last_spare_day)
        and it.follows(@timings, today)
        and it.precedes(@timings, @day)
    }
}

spec fn Timing.is_for(self, one: Chained, submit_on: Day) -> Bool {
  @id == one.card.id
    and @paper == one.card.paper
    and if @apply is some(apply) { apply.latest == one.last_day_to_apply(submit_on) }
}

// The paper is valid on the submission date, and is applied for on the first open day that leaves
// the days to spare, or else on its last.
pub spec fn Timing.is_timed(self, today: EnteredDay, submit_on: Day, last_spare_day: Int) -> Bool {
  terms = @paper.terms
  if not @valid.has(submit_on) { return false }
  apply = @apply else return @paper.progress is not :needed and @valid == @paper.reach(today)
  @paper.progress is :needed
    and apply.soonest <= apply.best <= apply.latest
    and not (terms.is_shut(apply.soonest)
      or terms.is_shut(apply.best)
      or terms.is_shut(apply.latest))
    and apply.latest + terms.wait.days() <= submit_on
    and @valid == terms.validity_from(apply.best + terms.wait.days())
    and (apply.best == apply.latest or not runs_out_by(terms, apply.best, last_spare_day))
    and every day: Day {
      if apply.soonest <= day < apply.best and not terms.is_shut(day) {
        runs_out_by(terms, day, last_spare_day)
      }
    }
}

spec fn runs_out_by(terms: Terms, applied: Day, day: Int) -> Bool {
  issued = Day.of(applied + terms.wait.days()) else return false
  terms.validity_from(issued).last is some(last) and last < day
}

// It can be applied for on the first open day once the last paper that it waits for should have
// come.
pub spec fn Timing.follows(self, others: [Timing], today: EnteredDay) -> Bool {
  apply = @apply else return true
  opening = @paper.terms.first_day_to_apply(today)
  opening <= apply.soonest
    and (every it in others {
      if @paper.waits_for(it.id, it.paper) { it.valid.first <= apply.soonest }
    })
    and (apply.soonest == opening or any it in others {
      @paper.waits_for(it.id, it.paper)
        and @paper.terms.first_open_day(it.valid.first) == apply.soonest
    })
}

// Applied for on its last day, it comes in time for the submission date, and for the last day of
// each paper that waits for it. Applied for on the next open day, it would miss one of them.
pub spec fn Timing.precedes(self, others: [Timing], submit_on: Day) -> Bool {
  apply = @apply else return true
  arrival = apply.latest + @paper.terms.wait.days()
  next_arrival = @paper.terms.next_open_day(apply.latest) + @paper.terms.wait.days()
  (every it in others {
    if it.paper.needs(@id) { it.apply is some(next) and arrival <= next.latest }
  })
    and (next_arrival > submit_on or any it in others {
      it.paper.needs(@id) and it.apply is some(next) and next_arrival > next.latest
    })
}
