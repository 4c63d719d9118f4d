// What a coach can rely on, whatever has been entered. The spec functions here say what the words
// mean without calling the planner, and none of this file is built into the page.
import ./bundles { Bundle, Dates }
import ./caseloads { Client }
import ./chains { Chained }
import ./conflicts { Conflict, Source }
import ./days { Day, EnteredDay, weekday_of }
import ./handouts
import ./lapses
import ./links
import ./outlooks
import ./papers { Application, Paper, Terms }
import ./plans { Plan, Timing }
import ./requirements { Requirement }

// Any bundle that's none of these four gets a plan or its conflicts, so the rest can't be dodged.
pub proof fn every_open_bundle_is_answered(bundle: Bundle, today: EnteredDay) {
  spec is_blocked = any it in bundle.requirements { it.paper.is_unobtainable }

  claim (outlooks.of(bundle, today) is :empty) == bundle.requirements.is_empty()
  claim (outlooks.of(bundle, today) is :blocked(_)) == is_blocked
  claim if outlooks.of(bundle, today) is :submitted(_, _, _) {
    every it in bundle.requirements { it.paper.progress is :submitted(_, _) }
  }

  // It takes more than 250 of the longest waits, one after another, to run off the calendar.
  claim if outlooks.of(bundle, today) is :tangled {
    links.has_loop(bundle.requirements)
      or (bundle.requirements.size > 250
        and any it in bundle.requirements { not it.paper.terms.needs.is_empty() })
  }
}

pub proof fn ready_means_every_requirement_is_met(bundle: Bundle, today: EnteredDay) {
  claim if outlooks.of(bundle, today) is :ready(plan) {
    is_allowed(bundle, today, plan.day) and is_complete(bundle, plan.day)
  }

  // It isn't held back from being ready, either.
  claim if outlooks.of(bundle, today) is :planned(plan) { not is_complete(bundle, plan.day) }

  claim if outlooks.of(bundle, today) is :submitted(day, not_valid, _) {
    not_valid.is_empty() == is_complete(bundle, day)
  }
}

// A verdict that blames papers lists all of those at fault, and no others.
pub proof fn every_paper_at_fault_is_listed(bundle: Bundle, today: EnteredDay, paper: Paper) {
  spec is_on_board = any it in bundle.requirements { it.paper == paper }

  claim if outlooks.of(bundle, today) is :blocked(stuck) {
    (any it in stuck { it.paper == paper }) == (is_on_board and paper.is_unobtainable)
  }

  claim if outlooks.of(bundle, today) is :submitted(day, not_valid, _) {
    not_valid.has(paper) == (is_on_board and not is_in_hand_and_valid(paper, day))
  }
}

pub proof fn a_sent_bundle_is_judged_on_its_last_day(bundle: Bundle, today: EnteredDay) {
  spec is_all_sent = not bundle.requirements.is_empty() and every it in bundle.requirements {
    it.paper.progress is :submitted(_, _) and not it.paper.is_unobtainable
  }

  claim (outlooks.of(bundle, today) is :submitted(_, _, _)) == is_all_sent
  claim if outlooks.of(bundle, today) is :submitted(day, _, _) {
    (every it in bundle.requirements { it.paper.progress is :submitted(_, sent) and sent <= day })
      and any it in bundle.requirements { it.paper.progress is :submitted(_, sent) and sent == day }
  }

  claim if outlooks.of(bundle, today) is :submitted(day, _, is_past_deadline) {
    is_past_deadline == (bundle.dates.deadline is some(deadline) and day > deadline)
  }
}

// Someone who follows the plan never pays for a paper that comes too late or runs out too soon.
pub proof fn following_the_plan_works(bundle: Bundle, today: EnteredDay, day: Day) {
  claim if outlooks.of(bundle, today).plan() is some(plan) {
    is_permutation(
      plan.timings.map(timing => (timing.id, timing.paper)),
      bundle.requirements.map(it => (it.id, it.paper)),
    )
  }

  claim if outlooks.of(bundle, today).plan() is some(plan) {
    is_allowed(bundle, today, plan.day) and plan.window.has(plan.day)
  }

  claim if outlooks.of(bundle, today).plan() is some(plan) {
    plan.window.has(day)
      == (is_in_time(bundle, today, day)
        and every timing in plan.timings { is_valid_if_followed(timing, today, day) })
  }

  plan = outlooks.of(bundle, today).plan() else return
  prove every timing in plan.timings {
    is_valid_if_followed(timing, today, day) == timing.valid.has(day)
  }
}

// Nobody is sent to an office without the papers that it asks for.
pub proof fn no_application_is_planned_too_soon(bundle: Bundle, today: EnteredDay) {
  claim if outlooks.of(bundle, today).plan() is some(plan) {
    every timing in plan.timings {
      if timing.apply is some(apply) { has_all_it_needs(timing, plan, today, apply.best) }
    }
  }

  plan = outlooks.of(bundle, today).plan() else return
  prove every timing in plan.timings {
    if timing.apply is some(apply) { has_all_it_needs(timing, plan, today, apply.best) }
  } by {
    soonest_is_exact(plan, bundle.dates, today, timing, timing.apply?.best else 0)
  }
}

// Nobody is sent to an office on a Saturday or a Sunday, which the calendar calls 6 and 7, if it's
// shut then.
pub proof fn nobody_is_sent_to_a_shut_office(bundle: Bundle, today: EnteredDay) {
  claim if outlooks.of(bundle, today).plan() is some(plan) {
    every timing in plan.timings {
      if timing.paper.terms.is_weekdays_only and timing.apply is some(apply) {
        days.date_of(apply.best).weekday() < 6 and days.date_of(apply.latest).weekday() < 6
      }
    }
  }
}

// Someone who applies later than planned, but by the "no later than" day and when the office is
// open, can still submit on the submission date, or on any later day of the window.
pub proof fn applying_by_the_last_day_works(
  bundle: Bundle,
  today: EnteredDay,
  applied: Day,
  sent: Day,
) {
  claim if outlooks.of(bundle, today).plan() is some(plan) {
    every timing in plan.timings {
      if timing.apply is some(apply)
          and apply.best <= applied <= apply.latest
          and not timing.paper.terms.is_shut(applied)
          and (sent == plan.day or (sent > plan.day and plan.window.has(sent))) {
        is_valid_if_applied(timing.paper.terms, today, applied, sent)
      }
    }
  }

  plan = outlooks.of(bundle, today).plan() else return
  prove every timing in plan.timings {
    if timing.apply is some(apply)
        and apply.best <= applied <= apply.latest
        and not timing.paper.terms.is_shut(applied)
        and sent >= plan.day
        and plan.window.has(sent) {
      is_valid_if_applied(timing.paper.terms, today, applied, sent)
    }
  } by {
    applying_later_lasts_as_long(timing.paper.terms, timing.apply?.best else applied, applied, sent)
  }
}

// Each needed paper has a "no later than" day, which is the very last open day that brings it in
// time: for the submission date, and for the "no later than" day of each paper that needs it.
pub proof fn the_last_day_to_apply_is_exact(bundle: Bundle, today: EnteredDay, later: Int) {
  claim if outlooks.of(bundle, today).plan() is some(plan) {
    every timing in plan.timings {
      (timing.apply is not none) == (timing.paper.progress is :needed)
    }
  }

  claim if outlooks.of(bundle, today).plan() is some(plan) {
    every timing in plan.timings {
      if timing.apply is some(apply) {
        terms = timing.paper.terms
        apply.best <= apply.latest
          and is_soon_enough(timing, plan, apply.latest + terms.wait.days())
          and if later > apply.latest and not terms.is_shut(later) {
            not is_soon_enough(timing, plan, later + terms.wait.days())
          }
      }
    }
  }
}

// An application counts as delayed just when it could be made before its planned day. Waiting for
// a paper that it needs doesn't count, and nor does waiting for Monday.
pub proof fn a_delay_is_called_a_delay(bundle: Bundle, today: EnteredDay) {
  claim if outlooks.of(bundle, today).plan() is some(plan) {
    every timing in plan.timings {
      timing.is_delayed()
        == (timing.apply is some(apply) and could_be_sooner(timing, plan, today, apply.best))
    }
  }

  plan = outlooks.of(bundle, today).plan() else return
  prove every timing in plan.timings {
    if timing.apply is some(apply) {
      (apply.best > apply.soonest) == could_be_sooner(timing, plan, today, apply.best)
    }
  } by {
    soonest_is_exact(
      plan,
      bundle.dates,
      today,
      timing,
      last_open_day(timing.paper.terms, (timing.apply?.best else 0) - 1),
    )
  }
}

// If applying on any day that's soon enough, called `possible` here, would cover the submission
// date and the days to spare, then so does applying on each day that the plan allows.
pub proof fn the_days_to_spare_are_left(
  bundle: Bundle,
  today: EnteredDay,
  possible: Day,
  applied: Day,
) {
  claim if outlooks.of(bundle, today).plan() is some(plan) {
    every timing in plan.timings {
      if timing.apply is some(apply)
          and apply.best <= applied <= apply.latest
          and possible <= apply.latest
          and covers(timing.paper.terms, possible, plan.day, last_spare_day(bundle, plan.day)) {
        covers(timing.paper.terms, applied, plan.day, last_spare_day(bundle, plan.day))
      }
    }
  }

  plan = outlooks.of(bundle, today).plan() else return
  spec last = last_spare_day(bundle, plan.day)
  prove every timing in plan.timings {
    if timing.apply is some(apply)
        and apply.best <= applied <= apply.latest
        and possible <= apply.latest
        and covers(timing.paper.terms, possible, plan.day, last) {
      covers(timing.paper.terms, applied, plan.day, last)
    }
  } by {
    applying_later_lasts_as_long(timing.paper.terms, possible, applied, last)
    applying_later_lasts_as_long(timing.paper.terms, timing.apply?.best else applied, applied, last)
  }
}

// A paper that's too short-lived for the days to spare is planned for its last day, to leave the
// most.
pub proof fn a_short_lived_paper_is_applied_for_last(bundle: Bundle, today: EnteredDay) {
  claim if outlooks.of(bundle, today).plan() is some(plan) {
    every timing in plan.timings {
      terms = timing.paper.terms
      if timing.apply is some(apply)
          and not covers(terms, apply.best, plan.day, last_spare_day(bundle, plan.day)) {
        apply.best == apply.latest
      }
    }
  }
}

// Nobody is told that there's no window when there is one, or kept waiting longer than they need
// be. `schedule` is any choice of a day to apply for each needed paper.
pub proof fn no_possible_day_is_missed(
  bundle: Bundle,
  today: EnteredDay,
  schedule: Map<Requirement, Day>,
  day: Day,
) {
  spec is_possible = is_allowed(bundle, today, day) and works(schedule, bundle, today, day)

  claim if is_possible and outlooks.of(bundle, today).plan() is some(plan) { plan.day <= day }

  // The search ends 365 days after everything could have come, which only matters if a paper has to
  // last through a chain.
  claim if is_possible and outlooks.of(bundle, today) is :no_window(found, _) {
    found.is_empty()
      and bundle.dates.chosen_day is none
      and today < day - 365
      and every it in bundle.requirements {
        could_come_by(it.paper, bundle, today, day - 366, bundle.requirements.size)
      }
  }

  chained = chains.of(bundle, today) else return
  if not is_possible { return }
  a_day_that_works_passes(chained, schedule, bundle, today, day)
  if not (conflicts.limits(chained, bundle.dates, today) returns _) { return }
  limits = conflicts.limits(chained, bundle.dates, today)
  prove every limit in limits { limit.days.has(day) }
  prove conflicts.find(limits).is_empty()

  // So the day is one that's tried, unless it's past the end of the search.
  search = lapses.search_within(limits)
  prove every it in chained { it.reach.first <= search.first }

  prove every at, it in chained {
    if day > search.first + 365 {
      could_come_by(it.card.paper, bundle, today, day - 366, bundle.requirements.size)
    }
  } by {
    reach_begins_soonest(chained, bundle, today, at, day - 366, bundle.requirements.size)
  }
}

// An application is put off past a day only if a paper applied for then would run out too soon.
pub proof fn no_delay_is_needless(bundle: Bundle, today: EnteredDay, sooner: Day) {
  claim if outlooks.of(bundle, today).plan() is some(plan) {
    every timing in plan.timings {
      terms = timing.paper.terms
      if timing.apply is some(apply)
          and can_apply(terms, today, sooner)
          and has_all_it_needs(timing, plan, today, sooner)
          and sooner < apply.best {
        not lasts(terms, sooner + terms.wait.days(), last_spare_day(bundle, plan.day))
      }
    }
  }

  plan = outlooks.of(bundle, today).plan() else return
  prove every timing in plan.timings {
    if timing.apply is some(apply)
        and can_apply(timing.paper.terms, today, sooner)
        and has_all_it_needs(timing, plan, today, sooner) {
      apply.soonest <= sooner
    }
  } by {
    soonest_is_exact(plan, bundle.dates, today, timing, sooner)
  }
}

// Nobody is made to risk the deadline by waiting, if the paper would have lasted until then anyway.
pub proof fn no_delay_is_for_days_past_the_deadline(
  bundle: Bundle,
  today: EnteredDay,
  sooner: Day,
) {
  claim if outlooks.of(bundle, today).plan() is some(plan)
      and bundle.dates.deadline is some(deadline) {
    every timing in plan.timings {
      if timing.apply is some(apply)
          and has_all_it_needs(timing, plan, today, sooner)
          and sooner < apply.best {
        not is_valid_if_applied(timing.paper.terms, today, sooner, deadline)
      }
    }
  }

  plan = outlooks.of(bundle, today).plan() else return
  no_delay_is_needless(bundle, today, sooner)
}

// With no window, at least one pair or one paper that can't last is named, and no day at all suits
// both of a pair.
pub proof fn named_conflicts_are_real(bundle: Bundle, today: EnteredDay, day: Day) {
  claim if outlooks.of(bundle, today) is :no_window(found, lapsed) {
    (not found.is_empty() or not lapsed.is_empty())
      and every conflict in found { not conflict.too_late.is_empty() }
  }

  claim if outlooks.of(bundle, today) is :no_window(found, _) {
    every conflict in found {
      every other in conflict.too_late {
        not (suits(conflict.ending.source, bundle, today, day)
          and suits(other.source, bundle, today, day))
      }
    }
  }

  claim if outlooks.of(bundle, today) is :no_window(found, _) {
    every conflict in found {
      belongs_to(conflict.ending.source, bundle)
        and every other in conflict.too_late { belongs_to(other.source, bundle) }
    }
  }

  chained = chains.of(bundle, today) else return
  limits_have_the_days_that_suit(chained, bundle, today, day)
  if not (conflicts.limits(chained, bundle.dates, today) returns _) { return }
  prove every limit in conflicts.limits(chained, bundle.dates, today) {
    belongs_to(limit.source, bundle)
  } by {
    each_source_has_a_limit(chained, bundle, today, limit.source)
  }
}

// Any two of a bundle's papers or dates that no day suits are named together.
pub proof fn no_conflict_is_left_out(
  bundle: Bundle,
  today: EnteredDay,
  one: Source,
  other: Source,
) {
  require belongs_to(one, bundle) and belongs_to(other, bundle)
  require every day: Day {
    not (suits(one, bundle, today, day) and suits(other, bundle, today, day))
  }

  claim if outlooks.of(bundle, today) is :no_window(found, _) {
    are_paired(found, one, other) or are_paired(found, other, one)
  }

  :no_window(found, _) = outlooks.of(bundle, today) else return
  chained = chains.of(bundle, today) else return
  limits = conflicts.limits(chained, bundle.dates, today)
  each_source_has_a_limit(chained, bundle, today, one)
  each_source_has_a_limit(chained, bundle, today, other)
  first = limits.first_where(it => it.source == one) else return
  second = limits.first_where(it => it.source == other) else return

  // If neither ended before the other began, the later start would suit both.
  prove every limit in limits {
    limit.days.has(limit.days.first) or limit.source is :deadline
  }

  later_start = max(first.days.first, second.days.first)
  limits_have_the_days_that_suit(chained, bundle, today, later_start)
  prove first.source == one and second.source == other
  prove if first.days.ends_before(second.days.first) { are_paired(found, one, other) }
  prove if second.days.ends_before(first.days.first) { are_paired(found, other, one) }
}

// A client is never told to send a late paper without being told to wait for it.
pub proof fn a_late_paper_is_waited_for(client: Client, today: EnteredDay) {
  claim if handouts.of(client, outlooks.of(client.bundle, today), today) returns sheet {
    every step in sheet.steps {
      every it in client.bundle.requirements {
        if step.kind == :send and it.paper.is_late(today) {
          step.lines.has("Do not send until you have: {it.paper.terms.name}.")
        }
      }
    }
  }
}

proof fn soonest_is_exact(plan: Plan, dates: Dates, today: EnteredDay, timing: Timing, day: Int) {
  require plan.is_timed(dates, today) and plan.timings.has(timing)
  claim if timing.apply is some(apply) {
    (apply.soonest <= day and not timing.paper.terms.is_shut(day))
      == (can_apply(timing.paper.terms, today, day) and has_all_it_needs(timing, plan, today, day))
  }
}

proof fn each_source_has_a_limit(
  chained: [Chained],
  bundle: Bundle,
  today: EnteredDay,
  source: Source,
) {
  require chains.are_of(chained, bundle)
  claim belongs_to(source, bundle)
    == any limit in conflicts.limits(chained, bundle.dates, today) { limit.source == source }
}

proof fn limits_have_the_days_that_suit(
  chained: [Chained],
  bundle: Bundle,
  today: EnteredDay,
  day: Day,
) {
  require chains.are_of(chained, bundle) and chains.are_timed(chained, today)
  claim every limit in conflicts.limits(chained, bundle.dates, today) {
    limit.days.has(day) == suits(limit.source, bundle, today, day)
  }

  prove every at, it in chained {
    it.reach.has(day) == could_be_valid(it.card.paper, bundle, today, day)
  } by {
    reach_begins_soonest(chained, bundle, today, at, day, bundle.requirements.size)
  }
}

proof fn reach_begins_soonest(
  chained: [Chained],
  bundle: Bundle,
  today: EnteredDay,
  at: Size,
  day: Int,
  depth: Size,
) {
  require chains.are_of(chained, bundle) and chains.are_timed(chained, today)
  require at < chained.size and at <= depth
  decreases at
  claim could_come_by(chained[at].card.paper, bundle, today, day, depth)
    == (chained[at].card.paper.issue() is not none or chained[at].reach.first <= day)

  paper = chained[at].card.paper
  applied = last_open_day(paper.terms, day - paper.terms.wait.days())
  prove every place, it in chained {
    if needs(paper, it.card.id) {
      place < at
        and could_come_by(it.card.paper, bundle, today, applied, depth - 1)
          == (it.card.paper.issue() is not none or it.reach.first <= applied)
    }
  } by {
    if place < at {
      reach_begins_soonest(chained, bundle, today, place, applied, depth - 1)
    }
  }
}

// A schedule that works brings no paper sooner than the planner thought possible, and none later.
proof fn schedule_is_no_sooner(
  chained: [Chained],
  schedule: Map<Requirement, Day>,
  bundle: Bundle,
  today: EnteredDay,
  day: Day,
  at: Size,
) {
  require chains.are_of(chained, bundle) and chains.are_timed(chained, today)
  require works(schedule, bundle, today, day) and at < chained.size
  decreases at
  claim if chained[at].card.paper.progress is :needed {
    schedule.get(chained[at].card) is some(applied)
      and chained[at].reach.first <= applied + chained[at].card.paper.terms.wait.days()
  }

  terms = chained[at].card.paper.terms
  if chained.find_where(
    it => chained[at].waits_for(it)
      and terms.first_open_day(it.reach.first) + terms.wait.days() == chained[at].reach.first
  ) is some(place) {
    schedule_is_no_sooner(chained, schedule, bundle, today, day, place)
    prove schedule.get(chained[at].card) is some(applied)
      and chained[place].reach.first <= applied
      and not terms.is_shut(applied)
  }
}

proof fn schedule_is_no_later(
  chained: [Chained],
  schedule: Map<Requirement, Day>,
  bundle: Bundle,
  today: EnteredDay,
  day: Day,
  at: Size,
) {
  require chains.are_of(chained, bundle) and chains.are_timed(chained, today)
  require works(schedule, bundle, today, day) and at < chained.size
  decreases chained.size - at
  claim if chained[at].card.paper.progress is :needed {
    schedule.get(chained[at].card) is some(applied)
      and applied <= chained[at].last_day_to_apply(day)
  }

  if chained.find_where(
    it => it.waits_for(chained[at])
      and it.days_to_end(weekday_of(day)) == chained[at].tails[weekday_of(day)].days
  ) is some(place) {
    schedule_is_no_later(chained, schedule, bundle, today, day, place)
    prove chained[place].last_day_to_apply(day) == day - chained[at].tails[weekday_of(day)].days
    prove has_come(
      chained[at].card.paper,
      schedule.get(chained[at].card),
      today,
      schedule.get(chained[place].card) else 0,
    )
  }
}

proof fn a_day_that_works_passes(
  chained: [Chained],
  schedule: Map<Requirement, Day>,
  bundle: Bundle,
  today: EnteredDay,
  day: Day,
) {
  require chains.are_of(chained, bundle) and chains.are_timed(chained, today)
  require works(schedule, bundle, today, day)
  claim every it in chained { it.reach.has(day) }
  claim lapses.all_last_until(chained, day)

  prove every at, it in chained { it.reach.has(day) } by {
    schedule_is_no_sooner(chained, schedule, bundle, today, day, at)
  }

  prove every at, it in chained { it.can_last_until(day) } by {
    schedule_is_no_later(chained, schedule, bundle, today, day, at)
    if it.card.paper.progress is :needed and schedule.get(it.card) is some(applied) {
      applying_later_lasts_as_long(it.card.paper.terms, applied, it.last_day_to_apply(day), day)
    }
  }
}

proof fn applying_later_lasts_as_long(terms: Terms, earlier: Day, later: Day, day: Int) {
  spec wait = terms.wait.days()
  claim if earlier <= later and later + wait <= day and lasts(terms, earlier + wait, day) {
    lasts(terms, later + wait, day) or Day.of(later + wait) is none
  }

  lifespan = terms.lifespan else return
  one = Day.of(earlier + wait) else return
  other = Day.of(later + wait) else return
  if one <= other { days.issued_later_never_ends_sooner(lifespan, one, other) }
}

spec fn is_in_time(bundle: Bundle, today: Day, day: Day) -> Bool {
  today <= day and (if bundle.dates.deadline is some(deadline) { day <= deadline } else { true })
}

spec fn is_allowed(bundle: Bundle, today: Day, day: Day) -> Bool {
  is_in_time(bundle, today, day)
    and (if bundle.dates.chosen_day is some(chosen) { day == chosen } else { true })
}

spec fn lasts(terms: Terms, issued: Int, day: Int) -> Bool {
  start = Day.of(issued) else return false
  lifespan = terms.lifespan else return start <= day
  start <= day <= lifespan.last_day(start)
}

// The days to spare follow the submission date, and stop at the deadline.
spec fn last_spare_day(bundle: Bundle, day: Day) -> Int {
  last: Int = day + bundle.dates.spare_days
  if bundle.dates.deadline is some(deadline) and deadline < last { deadline } else { last }
}

spec fn covers(terms: Terms, applied: Day, first: Day, last: Int) -> Bool {
  issued = applied + terms.wait.days()
  lasts(terms, issued, first) and lasts(terms, issued, last)
}

spec fn is_in_hand_and_valid(paper: Paper, day: Day) -> Bool {
  match paper.progress {
    :held(issue) | :submitted(issue, _) => if issue.printed_end is some(last) {
      issue.day <= day <= last
    } else {
      lasts(paper.terms, issue.day, day)
    }
    else => false
  }
}

spec fn is_complete(bundle: Bundle, day: Day) -> Bool {
  not bundle.requirements.is_empty() and every it in bundle.requirements {
    not it.paper.is_unobtainable and is_in_hand_and_valid(it.paper, day)
  }
}

spec fn expected_on(terms: Terms, application: Application, today: Day) -> Int {
  max(today, application.promised else (application.day + terms.wait.days()))
}

// For a paper that's on its way or has come, there's nothing left to choose.
spec fn should_be_valid(paper: Paper, today: Day, day: Day) -> Bool {
  :applied(application) = paper.progress else return is_in_hand_and_valid(paper, day)
  lasts(paper.terms, expected_on(paper.terms, application, today), day)
}

spec fn needs(paper: Paper, requirement_id: Int) -> Bool {
  paper.progress is :needed and paper.terms.needs.has(requirement_id)
}

// `applied` is the day of applying, if the paper is still needed.
spec fn has_come(paper: Paper, applied: Day?, today: Day, day: Int) -> Bool {
  match paper.progress {
    :needed => applied is some(start) and start + paper.terms.wait.days() <= day
    :applied(application) => expected_on(paper.terms, application, today) <= day
    else => true
  }
}

spec fn has_all_it_needs(timing: Timing, plan: Plan, today: Day, day: Int) -> Bool {
  every other in plan.timings {
    if needs(timing.paper, other.id) { has_come(other.paper, other.apply?.best, today, day) }
  }
}

spec fn is_soon_enough(timing: Timing, plan: Plan, arrival: Int) -> Bool {
  arrival <= plan.day and every other in plan.timings {
    if needs(other.paper, timing.id) { other.apply is some(apply) and arrival <= apply.latest }
  }
}

spec fn can_apply(terms: Terms, today: Day, day: Int) -> Bool {
  day >= today
    and not terms.is_shut(day)
    and (if terms.opens is some(opens) { day >= opens } else { true })
}

// The day itself, or the Friday before if the office is shut.
spec fn last_open_day(terms: Terms, day: Int) -> Int {
  if not terms.is_shut(day) { day } else if not terms.is_shut(day - 1) { day - 1 } else { day - 2 }
}

spec fn could_be_sooner(timing: Timing, plan: Plan, today: Day, planned: Day) -> Bool {
  sooner = last_open_day(timing.paper.terms, planned - 1)
  can_apply(timing.paper.terms, today, sooner) and has_all_it_needs(timing, plan, today, sooner)
}

spec fn is_valid_if_applied(terms: Terms, today: Day, applied: Day, day: Day) -> Bool {
  can_apply(terms, today, applied) and lasts(terms, applied + terms.wait.days(), day)
}

spec fn works(schedule: Map<Requirement, Day>, bundle: Bundle, today: Day, day: Day) -> Bool {
  every it in bundle.requirements {
    if it.paper.progress is :needed {
      schedule.get(it) is some(applied)
        and is_valid_if_applied(it.paper.terms, today, applied, day)
        and every other in bundle.requirements {
          if needs(it.paper, other.id) {
            has_come(other.paper, schedule.get(other), today, applied)
          }
        }
    } else {
      should_be_valid(it.paper, today, day)
    }
  }
}

// It follows at most `depth` links, one after another. No chain has more than there are cards.
spec fn could_come_by(paper: Paper, bundle: Bundle, today: Day, day: Int, depth: Size) -> Bool {
  if paper.progress is not :needed { return has_come(paper, none, today, day) }
  applied = last_open_day(paper.terms, day - paper.terms.wait.days())
  can_apply(paper.terms, today, applied) and every it in bundle.requirements {
    if needs(paper, it.id) {
      depth > 0 and could_come_by(it.paper, bundle, today, applied, depth - 1)
    }
  }
}

// A needed paper can be timed to come on that very day, or just before it if a weekend is in the
// way. One that can't last even that long isn't half of a pair, and is named as running out.
spec fn could_be_valid(paper: Paper, bundle: Bundle, today: Day, day: Day) -> Bool {
  if paper.progress is not :needed { return should_be_valid(paper, today, day) }
  could_come_by(paper, bundle, today, day, bundle.requirements.size)
}

spec fn is_valid_if_followed(timing: Timing, today: Day, day: Day) -> Bool {
  if timing.paper.progress is not :needed { return should_be_valid(timing.paper, today, day) }
  timing.apply is some(apply) and is_valid_if_applied(timing.paper.terms, today, apply.best, day)
}

spec fn suits(source: Source, bundle: Bundle, today: Day, day: Day) -> Bool {
  match source {
    :paper(paper) => could_be_valid(paper, bundle, today, day)
    :today => day >= today
    :chosen_day => if bundle.dates.chosen_day is some(chosen) { day == chosen } else { true }
    :deadline => if bundle.dates.deadline is some(deadline) { day <= deadline } else { true }
  }
}

spec fn belongs_to(source: Source, bundle: Bundle) -> Bool {
  match source {
    :paper(paper) => any it in bundle.requirements { it.paper == paper }
    :today => true
    :chosen_day => bundle.dates.chosen_day is not none
    :deadline => bundle.dates.deadline is not none
  }
}

spec fn are_paired(found: [Conflict], ending: Source, too_late: Source) -> Bool {
  any conflict in found {
    conflict.ending.source == ending and any it in conflict.too_late { it.source == too_late }
  }
}
