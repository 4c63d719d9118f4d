// Decides what the page says about a bundle.
import ./bundles { Bundle }
import ./chains
import ./conflicts { Conflict }
import ./days { Day, EnteredDay }
import ./lapses { Lapse }
import ./papers { Paper }
import ./plans { Plan }
import ./requirements { Requirement }

pub type Outlook =
  | empty
  | blocked(List<Requirement>)  // These rely on a paper that's unobtainable.
  | tangled  // The links run off the calendar, or make a loop, which only damaged storage can have.
  | no_window(List<Conflict>, List<Lapse>)
  | planned(Plan)
  | ready(Plan)
  | submitted(day: Day, not_valid: List<Paper>, is_past_deadline: Bool)

pub fn of(bundle: Bundle, today: EnteredDay) -> Outlook {
  // The guarantees only speak of calls that return.
  claim never panics
  claim terminates

  // The guarantees are proved from the next four, which say what the parts of the planner found.
  claim if result.plan() is some(plan) {
    plan.is_timed(bundle.dates, today) and plan.day == (bundle.dates.chosen_day else plan.day)
  }

  claim if result.plan() is some(plan) {
    is_permutation(
      plan.timings.map(it => (it.id, it.paper)),
      bundle.requirements.map(it => (it.id, it.paper)),
    )
  }

  claim if result.plan() is some(plan) {
    chains.of(bundle, today) is some(chained)
      and lapses.search_within(conflicts.limits(chained, bundle.dates, today))
          .first_day_for(chained)
        == plan.day
  }

  claim if result is :no_window(found, _) {
    chains.of(bundle, today) is some(chained)
      and found == conflicts.find(conflicts.limits(chained, bundle.dates, today))
      and (not found.is_empty()
        or lapses.search_within(conflicts.limits(chained, bundle.dates, today))
            .first_day_for(chained)
          is none)
  }

  // A paper is only said to run out too soon if it's still needed, and another waits for it. One
  // that's named alone can be applied for on weekdays only.
  claim if result is :no_window(_, lapsed) {
    every lapse in lapsed {
      bundle.requirements.has(lapse.card)
        and lapse.card.paper.progress is :needed
        and if lapse.cause is :weekend {
          lapse.card.paper.terms.is_weekdays_only
        } else {
          any it in bundle.requirements {
            it.paper.progress is :needed and it.paper.terms.needs.has(lapse.card.id)
          }
        }
    }
  }

  if bundle.requirements.is_empty() { return :empty }

  blocked = bundle.requirements.filter(requirement => requirement.paper.is_unobtainable)
  if not blocked.is_empty() { return :blocked(blocked) }

  if bundle.submitted_on() is some(day) {
    not_valid = bundle.papers().filter(paper => not paper.is_valid_on(day))
    return :submitted(day, not_valid, day > (bundle.dates.deadline else day))
  }

  chained = chains.of(bundle, today) else return :tangled
  limits = conflicts.limits(chained, bundle.dates, today)
  found = conflicts.find(limits)
  search = lapses.search_within(limits)
  if found.is_empty() and search.first_day_for(chained) is some(day) {
    plan = plans.make(chained, bundle.dates, today, day)
    proof chains.have_the_same_papers(chained, bundle)
    return if bundle.is_met_on(day) { :ready(plan) } else { :planned(plan) }
  }

  prove every it in chained { bundle.requirements.has(it.card) }
  prove every it in chained {
    if any tail in it.tails { tail.days > 0 } {
      any other in bundle.requirements { other.paper.needs(it.card.id) }
    }
  }

  :no_window(found, lapses.find(bundle, chained, search))
}

// The bundle may have stopped being ready since its button was drawn, as it can at midnight.
pub fn submit_if_ready(edit bundle: Bundle, today: EnteredDay) {
  // Unless it's ready on this very day, not one paper goes.
  claim if of(old bundle, today) is :ready(plan) and plan.day == today {
    every it in bundle.requirements { it.paper.progress is :submitted(_, _) }
  } else {
    identical(bundle, old bundle)
  }

  if of(bundle, today) is :ready(plan) and plan.day == today { bundle.submit_held(today) }
}

pub fn Outlook.plan(self) -> Plan? {
  match self {
    :planned(plan) | :ready(plan) => plan
    else => none
  }
}

pub fn Outlook.blames(self, card: Requirement) -> Bool {
  :no_window(found, lapsed) = self else return false
  found.any(conflict => conflict.papers().has(card.paper)) or lapsed.any(it => it.blames(card))
}
