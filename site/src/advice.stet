// Tells the coach what to do about each paper in a plan.
import ./bundles { Bundle }
import ./days { Day, long }
import ./outlooks { Outlook }
import ./phrases { on_day, says_what_it_needs, with_needs }
import ./plans { DaysToApply, Plan, Timing }

pub table AdviceKind | label: Str {
  chase              | "Chase"
  apply              | "Apply for"
  delay              | "Delay"
}

pub data Advice { kind: AdviceKind, day: Day, paper: Text, text: Text }

// What there is to do about each paper, with the most pressing first.
pub fn of(plan: Plan, bundle: Bundle, today: Day) -> List<Advice> {
  // No needed paper is passed over. Each is given the day that was planned, and "Delay" if it's to
  // wait. While a paper is late, the advice for one that can run out says so.
  spec has_late_paper = any it in plan.timings { it.paper.is_late(today) }
  claim every timing in plan.timings {
    if timing.paper.progress is :needed and timing.apply is some(apply) {
      any it in result {
        it.tells(timing, bundle, apply, today) and it.warns(timing, has_late_paper)
      }
    }
  }

  is_any_late = not plan.late_papers(today).is_empty()
  by_last_chance = plan.timings.sorted_by(timing => timing.apply?.latest else today)
  by_last_chance
    .filter_map(timing => advise(timing, bundle, today, is_any_late))
    .sorted_by(it => it.day)
}

// The most pressing advice in a few words, for the list of clients.
pub fn in_brief(outlook: Outlook, bundle: Bundle, today: Day) -> Text? {
  all = of(try outlook.plan(), bundle, today)
  first = try all.first()
  if first.kind == :chase { return "Chase a late paper" }
  if first.day == today { "Apply today" } else { "Apply on {days.short(first.day)}" }
}

fn advise(timing: Timing, bundle: Bundle, today: Day, is_any_late: Bool) -> Advice? {
  claim if timing.paper.progress is :needed and timing.apply is some(apply) {
    result is some(it) and it.tells(timing, bundle, apply, today) and it.warns(timing, is_any_late)
  }

  terms = timing.paper.terms
  paper = terms.name
  if timing.paper.progress is :applied(application) and timing.paper.is_late(today) {
    day = terms.due(application)
    text = "was due on {long(day)}. The plan counts on it coming today."
    return Advice { kind: :chase, day, paper, text }
  }

  apply = try timing.apply
  day = apply.best
  limit = if apply.latest == day {
    "and no later"
  } else {
    "and no later than {long(apply.latest)}"
  }

  awaited = bundle.awaited_by(timing.paper)
  risk = if is_any_late and terms.lifespan is not none {
    " It could run out while a late paper is awaited."
  } else {
    ""
  }

  if timing.is_delayed() {
    last = terms.validity_from(apply.soonest + terms.wait.days()).last
      else panic("only a paper that runs out is delayed")
    why = "Applied for {on_day(apply.soonest, today)}, it would last only until {long(last)}."
    return Advice {
      kind: :delay,
      day,
      paper,
      text: with_needs("until {long(day)}, {limit}. {why}", awaited) + risk,
    }
  }

  Advice {
    kind: :apply,
    day,
    paper,
    text: with_needs("{on_day(day, today)}, {limit}.", awaited) + risk,
  }
}

spec fn Advice.tells(self, timing: Timing, bundle: Bundle, apply: DaysToApply, today: Day) -> Bool {
  is_on_its_day = if timing.is_delayed() {
    @kind == :delay and @text.starts_with("until {long(apply.best)}, ")
  } else {
    @kind == :apply and @text.starts_with("{on_day(apply.best, today)}, ")
  }

  @paper == timing.paper.terms.name
    and @day == apply.best
    and is_on_its_day
    and says_what_it_needs(@text, timing.paper, bundle)
    and (apply.latest == apply.best or @text.contains("and no later than {long(apply.latest)}"))
}

spec fn Advice.warns(self, timing: Timing, is_any_late: Bool) -> Bool {
  not is_any_late
    or timing.paper.terms.lifespan is none
    or @text.ends_with(" It could run out while a late paper is awaited.")
}
