// Puts an outlook into words for the coach.
import ./bundles { Bundle }
import ./conflicts { Conflict, Limit }
import ./days { Day, Period, long }
import ./lapses { Lapse }
import ./outlooks { Outlook }
import ./papers { Paper }
import ./plans { DaysToApply, Plan, Timing }

pub type Tone = quiet | waiting | good | bad

pub data Verdict { stamp: Text, tone: Tone, headline: Text, detail: Text }

pub fn of(outlook: Outlook, today: Day) -> Verdict {
  claim (result.stamp == "Ready") == (outlook is :ready(_))
  claim (result.tone == :good) == (outlook is :ready(_) | :submitted(_, [], false))

  // Nobody is told to aim for today while a paper is late.
  claim if outlook is :planned(plan) {
    (result.headline == "Waiting for a late paper")
      == (plan.day == today and any it in plan.timings { it.paper.is_late(today) })
  }

  // Any other headline for a plan gives the submission date.
  claim if outlook.plan() is some(plan) and result.headline != "Waiting for a late paper" {
    result.headline.ends_with(on_day(plan.day, today))
  }

  match outlook {
    :empty => Verdict {
      stamp: "New",
      tone: :quiet,
      headline: "Nothing to plan yet",
      detail: "Add each thing that the licensing body asks for, with its wait, cost and lifespan.",
    }
    :blocked(stuck) => Verdict {
      stamp: "Blocked",
      tone: :bad,
      headline: "{stuck.size.with_noun("paper is", "papers are")} unobtainable",
      detail: "There can be no plan until every requirement has a paper that can be obtained.",
    }
    :tangled => Verdict {
      stamp: "Blocked",
      tone: :bad,
      headline: "These links can’t be followed",
      detail: "What’s ticked under “Needs first” makes a loop, or a wait of thousands of years.",
    }
    :no_window(_, _) => Verdict {
      stamp: "No window",
      tone: :bad,
      headline: "These dates conflict",
      detail: "There is no day on which the bundle can be submitted with every paper valid.",
    }
    :planned(plan) => Verdict {
      stamp: "Not ready yet",
      tone: :waiting,
      headline: if plan.day == today and not plan.late_papers(today).is_empty() {
        "Waiting for a late paper"
      } else {
        "Aim to submit {on_day(plan.day, today)}"
      },
      detail: "Everything should be valid together {span(plan.window)}.",
    }
    :ready(plan) => Verdict {
      stamp: "Ready",
      tone: :good,
      headline: "Ready to submit {on_day(plan.day, today)}",
      detail: "Every requirement is met {span(plan.window)}.",
    }
    :submitted(day, not_valid, is_past_deadline) =>
      after_submitting(day, not_valid, is_past_deadline)
  }
}

fn after_submitting(day: Day, not_valid: [Paper], is_past_deadline: Bool) -> Verdict {
  headline = "Submitted on {long(day)}" + if is_past_deadline { ", after the deadline" } else { "" }
  if not not_valid.is_empty() {
    names = not_valid.map(paper => paper.terms.name).join(", ")
    return Verdict {
      stamp: "Incomplete",
      tone: :bad,
      headline,
      detail: "Not valid on that day: {names}.",
    }
  }

  detail = "Every paper was valid on that day."
  if is_past_deadline {
    return Verdict { stamp: "Late", tone: :bad, headline, detail }
  }

  Verdict { stamp: "Submitted", tone: :good, headline, detail }
}

fn on_day(day: Day, today: Day) -> Text {
  claim if day == today { result == "today" } else { result.ends_with(long(day)) }

  if day == today { "today" } else { "on {long(day)}" }
}

fn span(window: Period) -> Text {
  last = window.last else return "from {long(window.first)} onward"
  if last == window.first { return "on {long(last)} only" }
  "from {long(window.first)} to {long(last)}, which is {days.count_text(last - window.first + 1)}"
}

pub table AdviceKind | label: Str {
  chase              | "Chase"
  apply              | "Apply for"
  delay              | "Delay"
}

pub data Advice { kind: AdviceKind, day: Day, paper: Text, text: Text }

// What there is to do about each paper, with the most pressing first.
pub fn advice(plan: Plan, bundle: Bundle, today: Day) -> List<Advice> {
  // No needed paper is passed over. Each is given the day that was planned, and "Delay" if it's to
  // wait. While a paper is late, the advice for one that can run out says so.
  spec has_late_paper = any it in plan.timings { it.paper.is_late(today) }
  claim every timing in plan.timings {
    if timing.paper.progress is :needed and timing.apply is some(apply) {
      any it in result {
        it.tells(timing, bundle, apply, today) and it.warns(timing, has_late_paper)
      }
    }
  }

  is_any_late = not plan.late_papers(today).is_empty()
  by_last_chance = plan.timings.sorted_by(timing => timing.apply?.latest else today)
  by_last_chance
    .filter_map(timing => advise(timing, bundle, today, is_any_late))
    .sorted_by(it => it.day)
}

// The most pressing advice in a few words, for the list of clients.
pub fn next_step(outlook: Outlook, bundle: Bundle, today: Day) -> Text? {
  all = advice(try outlook.plan(), bundle, today)
  first = try all.first()
  if first.kind == :chase { return "Chase a late paper" }
  if first.day == today { "Apply today" } else { "Apply on {days.short(first.day)}" }
}

fn advise(timing: Timing, bundle: Bundle, today: Day, is_any_late: Bool) -> Advice? {
  claim if timing.paper.progress is :needed and timing.apply is some(apply) {
    result is some(it) and it.tells(timing, bundle, apply, today) and it.warns(timing, is_any_late)
  }

  terms = timing.paper.terms
  paper = terms.name
  if timing.paper.progress is :applied(application) and timing.paper.is_late(today) {
    day = terms.due(application)
    text = "was due on {long(day)}. The plan counts on it coming today."
    return Advice { kind: :chase, day, paper, text }
  }

  apply = try timing.apply
  day = apply.best
  limit = if apply.latest == day {
    "and no later"
  } else {
    "and no later than {long(apply.latest)}"
  }

  first = what_it_needs(timing.paper, bundle)
  risk = if is_any_late and terms.lifespan is not none {
    " It could run out while a late paper is awaited."
  } else {
    ""
  }

  if timing.is_delayed() {
    last = terms.validity_from(apply.soonest + terms.wait.days()).last
      else panic("only a paper that runs out is delayed")
    why = "Applied for {on_day(apply.soonest, today)}, it would last only until {long(last)}."
    return Advice {
      kind: :delay,
      day,
      paper,
      text: "until {long(day)}, {limit}. {why}{first}{risk}",
    }
  }

  Advice { kind: :apply, day, paper, text: "{on_day(day, today)}, {limit}.{first}{risk}" }
}

// Each sentence comes with a space before it, so that it can follow one about the paper.
pub fn what_it_needs(paper: Paper, bundle: Bundle) -> Text {
  claim says_what_it_needs(result, paper, bundle)
  claim result.is_empty() == bundle.awaited_by(paper).is_empty()

  var text = ""
  for other in bundle.awaited_by(paper) { text.add(" It needs {other.terms.name} first.") }
  text
}

// Names what ends too soon, and then each thing that it can't wait for.
pub fn explain(conflict: Conflict, bundle: Bundle) -> Text {
  claim mentions(result, conflict.ending)
  claim (any it in conflict.too_late { it.source is :today })
    or every other in conflict.too_late { accounts_for(result, other, bundle) }

  last = conflict.ending.days.last else panic("only what ends can conflict")

  // What's over already conflicts with all that's to come, and listing that wouldn't help.
  if conflict.is_past() {
    return match conflict.ending.source {
      :paper(paper) => "{paper.terms.name} ran out on {long(last)}."
      :deadline => "The deadline, {long(last)}, has passed."
      else => "The chosen submission date, {long(last)}, has passed."
    }
  }

  ending = match conflict.ending.source {
    :paper(paper) => "{paper.terms.name} is valid until"
    :deadline => "The deadline is"
    else => "The chosen submission date is"
  }

  // What a paper needs comes right after it, so that it's clear which paper "It" is.
  var text = "{ending} {long(last)}", joint = ", but ", stop = "."
  for at, other in conflict.too_late {
    invariant every it in conflict.too_late[..at] { accounts_for(text, it, bundle) }

    first = if other.source is :paper(paper) { what_it_needs(paper, bundle) } else { "" }
    text.add(joint + explain_start(other, last))
    if not first.is_empty() { text.add(".{first}") }
    (joint, stop) = if first.is_empty() { (", and ", ".") } else { (" And ", "") }
  }

  text + stop
}

pub fn explain_lapse(lapse: Lapse) -> Text {
  claim result.starts_with(lapse.card.paper.terms.name)
  claim match lapse.cause {
    :weekend => true
    :slow_chain(end) => result.contains(end.paper.terms.name)
    :missed_submission(end, day) =>
      result.contains(end.paper.terms.name) and result.ends_with("{long(day)}.")
  }

  name = lapse.card.paper.terms.name
  match lapse.cause {
    :weekend => "{name} would run out before the bundle could be submitted. It can’t be applied for at weekends."
    :slow_chain(end) => "{name} would run out before {end.paper.terms.name} could come."
    :missed_submission(end, day) => "{name} must come in time for {end.paper.terms.name}, and would run out before a submission on {long(day)}."
  }
}

fn explain_start(limit: Limit, missed: Day) -> Text {
  claim mentions(result, limit)

  subject = match limit.source {
    :paper(paper) if paper.progress is :needed => "{paper.terms.name} can’t arrive before"
    :paper(paper) => "{paper.terms.name} isn’t due until"
    else => "the chosen submission date is"
  }

  "{subject} {long(limit.days.first)} ({days.count_text(limit.days.first - missed)} later)"
}

spec fn Advice.tells(self, timing: Timing, bundle: Bundle, apply: DaysToApply, today: Day) -> Bool {
  is_on_its_day = if timing.is_delayed() {
    @kind == :delay and @text.starts_with("until {long(apply.best)}, ")
  } else {
    @kind == :apply and @text.starts_with("{on_day(apply.best, today)}, ")
  }

  @paper == timing.paper.terms.name
    and @day == apply.best
    and is_on_its_day
    and says_what_it_needs(@text, timing.paper, bundle)
    and (apply.latest == apply.best or @text.contains("and no later than {long(apply.latest)}"))
}

spec fn Advice.warns(self, timing: Timing, is_any_late: Bool) -> Bool {
  not is_any_late
    or timing.paper.terms.lifespan is none
    or @text.ends_with(" It could run out while a late paper is awaited.")
}

pub spec fn mentions(text: Str, limit: Limit) -> Bool {
  if limit.source is :paper(paper) { text.contains(paper.terms.name) } else { true }
}

pub spec fn accounts_for(text: Str, limit: Limit, bundle: Bundle) -> Bool {
  :paper(paper) = limit.source else return true
  text.contains(paper.terms.name) and says_what_it_needs(text, paper, bundle)
}

pub spec fn says_what_it_needs(text: Str, paper: Paper, bundle: Bundle) -> Bool {
  every other in bundle.awaited_by(paper) { text.contains(" It needs {other.terms.name} first.") }
}
