// What a coach can rely on, whatever has been entered. The spec functions here say what the words
// mean without calling the planner, and none of this file is built into the page.
import ./bundles { Bundle }
import ./caseloads { Client }
import ./conflicts { Conflict, Source }
import ./days { Day, EnteredDay }
import ./handouts
import ./outlooks
import ./papers { Issue, Paper, Terms }
import ./plans { Timing }

// Any bundle that's none of these three gets a plan or its conflicts, so the rest can't be dodged.
pub proof fn every_open_bundle_is_answered(bundle: Bundle, today: EnteredDay) {
  spec is_blocked = any it in bundle.requirements { it.paper.is_unobtainable }

  claim (outlooks.of(bundle, today) is :empty) == bundle.requirements.is_empty()
  claim (outlooks.of(bundle, today) is :blocked(_)) == is_blocked
  claim if outlooks.of(bundle, today) is :submitted(_, _, _) {
    every it in bundle.requirements { it.paper.progress is :submitted(_, _) }
  }
}

pub proof fn ready_means_every_requirement_is_met(bundle: Bundle, today: EnteredDay) {
  claim if outlooks.of(bundle, today) is :ready(plan) {
    is_allowed(bundle, today, plan.day) and is_complete(bundle, plan.day)
  }

  // It isn't held back from being ready, either.
  claim if outlooks.of(bundle, today) is :planned(plan) { not is_complete(bundle, plan.day) }

  claim if outlooks.of(bundle, today) is :submitted(day, not_valid, _) {
    not_valid.is_empty() == is_complete(bundle, day)
  }
}

// A verdict that blames papers lists all of those at fault, and no others.
pub proof fn every_paper_at_fault_is_listed(bundle: Bundle, today: EnteredDay, paper: Paper) {
  spec is_on_board = any it in bundle.requirements { it.paper == paper }

  claim if outlooks.of(bundle, today) is :blocked(stuck) {
    (any it in stuck { it.paper == paper }) == (is_on_board and paper.is_unobtainable)
  }

  claim if outlooks.of(bundle, today) is :submitted(day, not_valid, _) {
    not_valid.has(paper) == (is_on_board and not is_in_hand_and_valid(paper, day))
  }
}

pub proof fn a_sent_bundle_is_judged_on_its_last_day(bundle: Bundle, today: EnteredDay) {
  spec is_all_sent = not bundle.requirements.is_empty() and every it in bundle.requirements {
    it.paper.progress is :submitted(_, _) and not it.paper.is_unobtainable
  }

  claim (outlooks.of(bundle, today) is :submitted(_, _, _)) == is_all_sent
  claim if outlooks.of(bundle, today) is :submitted(day, _, _) {
    (every it in bundle.requirements { it.paper.progress is :submitted(_, sent) and sent <= day })
      and any it in bundle.requirements { it.paper.progress is :submitted(_, sent) and sent == day }
  }

  claim if outlooks.of(bundle, today) is :submitted(day, _, is_past_deadline) {
    is_past_deadline == (bundle.dates.deadline is some(deadline) and day > deadline)
  }
}

// Someone who follows the plan never pays for a paper that comes too late or runs out too soon.
pub proof fn following_the_plan_works(bundle: Bundle, today: EnteredDay, day: Day) {
  claim if outlooks.of(bundle, today).plan() is some(plan) {
    plan.timings.map(timing => timing.paper) == bundle.requirements.map(it => it.paper)
  }

  claim if outlooks.of(bundle, today).plan() is some(plan) {
    is_allowed(bundle, today, plan.day) and plan.window.has(plan.day)
  }

  claim if outlooks.of(bundle, today).plan() is some(plan) {
    plan.window.has(day)
      == (is_in_time(bundle, today, day)
        and every timing in plan.timings { is_valid_if_followed(timing, today, day) })
  }

  plan = outlooks.of(bundle, today).plan() else return
  prove every timing in plan.timings {
    is_valid_if_followed(timing, today, day) == timing.valid.has(day)
  }
}

// Someone who applies later than planned, but by the "no later than" day, can still submit on the
// submission date, or on any later day of the window.
pub proof fn applying_by_the_last_day_works(
  bundle: Bundle,
  today: EnteredDay,
  applied: Day,
  sent: Day,
) {
  claim if outlooks.of(bundle, today).plan() is some(plan) {
    every timing in plan.timings {
      if timing.apply is some(apply)
          and apply.best <= applied <= apply.latest
          and (sent == plan.day or (sent > plan.day and plan.window.has(sent))) {
        is_valid_if_applied(timing.paper.terms, today, applied, sent)
      }
    }
  }

  plan = outlooks.of(bundle, today).plan() else return
  prove every timing in plan.timings {
    if timing.apply is some(apply)
        and apply.best <= applied <= apply.latest
        and sent >= plan.day
        and plan.window.has(sent) {
      is_valid_if_applied(timing.paper.terms, today, applied, sent)
    }
  } by {
    applying_later_lasts_as_long(timing.paper.terms, timing.apply?.best else applied, applied, sent)
  }
}

// Each needed paper has a "no later than" day, which is the very last that brings it in time.
pub proof fn the_last_day_to_apply_is_exact(bundle: Bundle, today: EnteredDay) {
  claim if outlooks.of(bundle, today).plan() is some(plan) {
    every timing in plan.timings {
      (timing.apply is not none) == (timing.paper.progress is :needed)
    }
  }

  claim if outlooks.of(bundle, today).plan() is some(plan) {
    every timing in plan.timings {
      if timing.apply is some(apply) {
        apply.best <= apply.latest and apply.latest + timing.paper.terms.wait.days() == plan.day
      }
    }
  }
}

// An application counts as delayed just when it could be made before its planned day.
pub proof fn a_delay_is_called_a_delay(bundle: Bundle, today: EnteredDay) {
  claim if outlooks.of(bundle, today).plan() is some(plan) {
    every timing in plan.timings {
      timing.is_delayed()
        == (timing.apply is some(apply) and can_apply(timing.paper.terms, today, apply.best - 1))
    }
  }
}

// If applying on any day at all, called `possible` here, would cover the submission date and the
// days to spare, then so does applying on each day that the plan allows.
pub proof fn the_days_to_spare_are_left(
  bundle: Bundle,
  today: EnteredDay,
  possible: Day,
  applied: Day,
) {
  claim if outlooks.of(bundle, today).plan() is some(plan) {
    every timing in plan.timings {
      if timing.apply is some(apply)
          and apply.best <= applied <= apply.latest
          and covers(timing.paper.terms, possible, plan.day, last_spare_day(bundle, plan.day)) {
        covers(timing.paper.terms, applied, plan.day, last_spare_day(bundle, plan.day))
      }
    }
  }

  plan = outlooks.of(bundle, today).plan() else return
  spec last = last_spare_day(bundle, plan.day)
  prove every timing in plan.timings {
    if timing.apply is some(apply)
        and apply.best <= applied <= apply.latest
        and covers(timing.paper.terms, possible, plan.day, last) {
      covers(timing.paper.terms, applied, plan.day, last)
    }
  } by {
    applying_later_lasts_as_long(timing.paper.terms, possible, applied, last)
    applying_later_lasts_as_long(timing.paper.terms, timing.apply?.best else applied, applied, last)
  }
}

// A paper that's too short-lived for the days to spare comes on the day itself, to leave the most.
pub proof fn a_short_lived_paper_comes_on_the_day(bundle: Bundle, today: EnteredDay) {
  claim if outlooks.of(bundle, today).plan() is some(plan) {
    every timing in plan.timings {
      terms = timing.paper.terms
      if timing.apply is some(apply)
          and not covers(terms, apply.best, plan.day, last_spare_day(bundle, plan.day)) {
        apply.best + terms.wait.days() == plan.day
      }
    }
  }
}

// Nobody is told that there's no window when there is one, or kept waiting longer than they need
// be.
pub proof fn no_possible_day_is_missed(bundle: Bundle, today: EnteredDay, day: Day) {
  spec is_possible = is_allowed(bundle, today, day)
    and every it in bundle.requirements { could_be_valid(it.paper, today, day) }

  claim if is_possible { outlooks.of(bundle, today) is not :no_window(_) }
  claim if is_possible and outlooks.of(bundle, today).plan() is some(plan) { plan.day <= day }

  prove if is_possible {
    every limit in conflicts.limits(bundle, today) { limit.days.has(day) }
  }
}

// An application is put off past a day only if a paper applied for then would run out too soon.
pub proof fn no_delay_is_needless(bundle: Bundle, today: EnteredDay, sooner: Day) {
  claim if outlooks.of(bundle, today).plan() is some(plan) {
    every timing in plan.timings {
      terms = timing.paper.terms
      if timing.apply is some(apply) and can_apply(terms, today, sooner) and sooner < apply.best {
        not lasts(terms, sooner + terms.wait.days(), last_spare_day(bundle, plan.day))
      }
    }
  }
}

// Nobody is made to risk the deadline by waiting, if the paper would have lasted until then anyway.
pub proof fn no_delay_is_for_days_past_the_deadline(
  bundle: Bundle,
  today: EnteredDay,
  sooner: Day,
) {
  claim if outlooks.of(bundle, today).plan() is some(plan)
      and bundle.dates.deadline is some(deadline) {
    every timing in plan.timings {
      if timing.apply is some(apply) and sooner < apply.best {
        not is_valid_if_applied(timing.paper.terms, today, sooner, deadline)
      }
    }
  }
}

// With no window, at least one pair is named, and no day at all suits both of a pair.
pub proof fn named_conflicts_are_real(bundle: Bundle, today: EnteredDay, day: Day) {
  claim if outlooks.of(bundle, today) is :no_window(found) {
    not found.is_empty() and every conflict in found { not conflict.too_late.is_empty() }
  }

  claim if outlooks.of(bundle, today) is :no_window(found) {
    every conflict in found {
      every other in conflict.too_late {
        not (suits(conflict.ending.source, bundle, today, day)
          and suits(other.source, bundle, today, day))
      }
    }
  }

  claim if outlooks.of(bundle, today) is :no_window(found) {
    every conflict in found {
      belongs_to(conflict.ending.source, bundle)
        and every other in conflict.too_late { belongs_to(other.source, bundle) }
    }
  }

  limits_leave_out_no_day(bundle, today, day)
}

// Any two of a bundle's papers or dates that no day suits are named together.
pub proof fn no_conflict_is_left_out(
  bundle: Bundle,
  today: EnteredDay,
  one: Source,
  other: Source,
) {
  require belongs_to(one, bundle) and belongs_to(other, bundle)
  require every day: Day {
    not (suits(one, bundle, today, day) and suits(other, bundle, today, day))
  }

  claim if outlooks.of(bundle, today) is :no_window(found) {
    are_paired(found, one, other) or are_paired(found, other, one)
  }

  :no_window(found) = outlooks.of(bundle, today) else return
  limits = conflicts.limits(bundle, today)
  each_source_has_a_limit(bundle, today, one)
  each_source_has_a_limit(bundle, today, other)
  first = limits.first_where(it => it.source == one) else return
  second = limits.first_where(it => it.source == other) else return

  // If neither ended before the other began, the later start would suit both.
  later_start = max(first.days.first, second.days.first)
  limits_add_no_day(bundle, today, later_start)
  prove not (first.days.has(later_start) and second.days.has(later_start))
  prove if first.days.ends_before(second.days.first) { are_paired(found, one, other) }
  prove if second.days.ends_before(first.days.first) { are_paired(found, other, one) }
}

// A client is never told to send a late paper without being told to wait for it.
pub proof fn a_late_paper_is_waited_for(client: Client, today: EnteredDay) {
  claim if handouts.of(client, outlooks.of(client.bundle, today), today) returns sheet {
    every step in sheet.steps {
      every it in client.bundle.requirements {
        if step.kind == :send and it.paper.is_late(today) {
          step.lines.has("Do not send until you have: {it.paper.terms.name}.")
        }
      }
    }
  }
}

proof fn each_source_has_a_limit(bundle: Bundle, today: EnteredDay, source: Source) {
  claim belongs_to(source, bundle)
    == any limit in conflicts.limits(bundle, today) { limit.source == source }
}

proof fn limits_add_no_day(bundle: Bundle, today: EnteredDay, day: Day) {
  claim every limit in conflicts.limits(bundle, today) {
    if limit.days.has(day) { suits(limit.source, bundle, today, day) }
  }

  prove every it in bundle.requirements {
    if it.paper.reach(today).has(day) { could_be_valid(it.paper, today, day) }
  } by {
    reach_adds_no_day(it.paper, today, day)
  }
}

proof fn reach_adds_no_day(paper: Paper, today: EnteredDay, day: Day) {
  require paper.reach(today).has(day)
  claim could_be_valid(paper, today, day)

  // A needed paper can be timed to come on that very day.
  prove if paper.progress is :needed {
    is_valid_if_applied(paper.terms, today, day - paper.terms.wait.days(), day)
  }
}

proof fn applying_later_lasts_as_long(terms: Terms, earlier: Day, later: Day, day: Int) {
  spec wait = terms.wait.days()
  claim if earlier <= later and later + wait <= day and lasts(terms, earlier + wait, day) {
    lasts(terms, later + wait, day) or Day.of(later + wait) is none
  }

  lifespan = terms.lifespan else return
  one = Day.of(earlier + wait) else return
  other = Day.of(later + wait) else return
  if one <= other { days.issued_later_never_ends_sooner(lifespan, one, other) }
}

proof fn limits_leave_out_no_day(bundle: Bundle, today: EnteredDay, day: Day) {
  claim every limit in conflicts.limits(bundle, today) {
    if suits(limit.source, bundle, today, day) { limit.days.has(day) }
  }
}

spec fn is_in_time(bundle: Bundle, today: Day, day: Day) -> Bool {
  today <= day and (if bundle.dates.deadline is some(deadline) { day <= deadline } else { true })
}

spec fn is_allowed(bundle: Bundle, today: Day, day: Day) -> Bool {
  is_in_time(bundle, today, day)
    and (if bundle.dates.chosen_day is some(chosen) { day == chosen } else { true })
}

spec fn lasts(terms: Terms, issued: Int, day: Int) -> Bool {
  start = Day.of(issued) else return false
  lifespan = terms.lifespan else return start <= day
  start <= day <= lifespan.last_day(start)
}

// The days to spare follow the submission date, and stop at the deadline.
spec fn last_spare_day(bundle: Bundle, day: Day) -> Int {
  last: Int = day + bundle.dates.spare_days
  if bundle.dates.deadline is some(deadline) and deadline < last { deadline } else { last }
}

spec fn covers(terms: Terms, applied: Day, first: Day, last: Int) -> Bool {
  issued = applied + terms.wait.days()
  lasts(terms, issued, first) and lasts(terms, issued, last)
}

spec fn is_in_hand_and_valid(paper: Paper, day: Day) -> Bool {
  match paper.progress {
    :held(issue) | :submitted(issue, _) => if issue.printed_end is some(last) {
      issue.day <= day <= last
    } else {
      lasts(paper.terms, issue.day, day)
    }
    else => false
  }
}

spec fn is_complete(bundle: Bundle, day: Day) -> Bool {
  not bundle.requirements.is_empty() and every it in bundle.requirements {
    not it.paper.is_unobtainable and is_in_hand_and_valid(it.paper, day)
  }
}

// For a paper that's on its way or has come, there's nothing left to choose.
spec fn should_be_valid(paper: Paper, today: Day, day: Day) -> Bool {
  :applied(application) = paper.progress else return is_in_hand_and_valid(paper, day)
  due: Int = if application.promised is some(promised) {
    promised
  } else {
    application.day + paper.terms.wait.days()
  }

  lasts(paper.terms, max(today, due), day)
}

spec fn can_apply(terms: Terms, today: Day, day: Int) -> Bool {
  day >= today and (if terms.opens is some(opens) { day >= opens } else { true })
}

spec fn is_valid_if_applied(terms: Terms, today: Day, applied: Day, day: Day) -> Bool {
  can_apply(terms, today, applied) and lasts(terms, applied + terms.wait.days(), day)
}

spec fn could_be_valid(paper: Paper, today: Day, day: Day) -> Bool {
  if paper.progress is not :needed { return should_be_valid(paper, today, day) }
  any applied: Day { is_valid_if_applied(paper.terms, today, applied, day) }
}

spec fn is_valid_if_followed(timing: Timing, today: Day, day: Day) -> Bool {
  if timing.paper.progress is not :needed { return should_be_valid(timing.paper, today, day) }
  timing.apply is some(apply) and is_valid_if_applied(timing.paper.terms, today, apply.best, day)
}

spec fn suits(source: Source, bundle: Bundle, today: Day, day: Day) -> Bool {
  match source {
    :paper(paper) => could_be_valid(paper, today, day)
    :today => day >= today
    :chosen_day => if bundle.dates.chosen_day is some(chosen) { day == chosen } else { true }
    :deadline => if bundle.dates.deadline is some(deadline) { day <= deadline } else { true }
  }
}

spec fn belongs_to(source: Source, bundle: Bundle) -> Bool {
  match source {
    :paper(paper) => any it in bundle.requirements { it.paper == paper }
    :today => true
    :chosen_day => bundle.dates.chosen_day is not none
    :deadline => bundle.dates.deadline is not none
  }
}

spec fn are_paired(found: [Conflict], ending: Source, too_late: Source) -> Bool {
  any conflict in found {
    conflict.ending.source == ending and any it in conflict.too_late { it.source == too_late }
  }
}
