// The plan that the client takes home. Its reader may be new to English, so each sentence is short
// and says one thing.
import ./bundles { Bundle }
import ./caseloads { Client }
import ./conflicts { Conflict, Limit }
import ./days { Day, long }
import ./lapses { Lapse }
import ./outlooks { Outlook }
import ./papers { Paper }
import ./phrases { accounts_for, mentions, with_needs }
import ./plans { DaysToApply, Plan, Timing }

pub type StepKind = apply | ask | arrival | send

// Each item of `checklist` gets a box to tick. It comes after `lines`, and before `closing`.
pub data Step {
  kind: StepKind,
  day: Day,
  title: Text,
  lines: List<Text>,
  checklist: List<Text> = [],
  closing: Text? = none,
}

pub data Handout { opening: List<Text>, steps: List<Step>, in_hand: List<Text> }

pub fn of(client: Client, outlook: Outlook, today: Day) -> Handout {
  // The client hears of every problem, and not just the first.
  claim if outlook is :blocked(stuck) {
    every it in stuck { result.opening.has(cannot_get(it.paper)) }
  }

  claim if outlook is :no_window(found, lapsed) {
    (every conflict in found { result.opening.has(does_not_fit(conflict, client.bundle)) })
      and every lapse in lapsed { result.opening.has(would_be_too_old(lapse)) }
  }

  claim if outlook is :submitted(_, not_valid, _) {
    every paper in not_valid { result.opening.has(was_not_good(paper)) }
  }

  // "Papers you already have" are just those that have come, and aren't marked unobtainable.
  claim result.in_hand.size == client.bundle.papers().count(is_in_hand)
  claim every paper in client.bundle.papers() {
    if is_in_hand(paper) {
      describe_in_hand(paper, today) is some(line) and result.in_hand.has(line)
    }
  }

  // Each planned application is a step, with its day, its last day and any warnings. No plan means
  // no steps.
  claim if outlook.plan() is some(plan) {
    every timing in plan.timings {
      is_told(timing, client.bundle, result.steps, has_late_paper(plan, today))
    }
  } else {
    result.steps.is_empty()
  }

  // The client is told to send the papers on the submission date, and on no other, and to wait for
  // each that's late.
  claim if outlook.plan() is some(plan) {
    (any step in result.steps { step.kind == :send })
      and every step in result.steps { step.kind != :send or step.sends(plan, today) }
  }

  // "Your day" is the submission date, whether or not the bundle is ready.
  claim if outlook.plan() is some(plan) { result.opening.get(1) == "Your day is {long(plan.day)}." }

  // The client is told that the plan may change just while a paper is late.
  claim if outlook is :planned(plan) {
    result.opening.has("A paper is late, so your plan may change.") == has_late_paper(plan, today)
  }

  Handout {
    opening: opening_of(client, outlook, today),
    steps: if outlook.plan() is some(plan) { steps_of(plan, client, today) } else { [] },
    in_hand: client.bundle.papers().filter_map(paper => describe_in_hand(paper, today)),
  }
}

fn opening_of(client: Client, outlook: Outlook, today: Day) -> List<Text> {
  ask_first: List<Text> = ["Talk to your coach before you pay for anything."]
  match outlook {
    :empty => ["There are no papers in your plan yet."]
    :blocked(stuck) => stuck.map(it => cannot_get(it.paper)) + ask_first
    :tangled => ask_first
    :no_window(found, lapsed) => {
      var lines: List<Text> = ["The dates of your papers do not fit together yet."]
      lines.append(found.map(it => does_not_fit(it, client.bundle)))
      lines.append(lapsed.map(would_be_too_old))
      lines + ask_first
    }
    :planned(plan) => {
      var lines: List<Text> = [
        "All your papers must be good on the same day.",
        "Your day is {long(plan.day)}.",
      ]
      if not plan.late_papers(today).is_empty() {
        lines.push("A paper is late, so your plan may change.")
      }

      owed = client.bundle.left_to_pay()
      if owed > 0 {
        lines.push("You still need to pay {client.profile.price(owed)}.")
      }

      lines
    }
    :ready(plan) => ["You have all your papers.", "Your day is {long(plan.day)}."]
    :submitted(day, not_valid, is_past_deadline) => {
      var lines: List<Text> = ["You sent your last paper on {long(day)}."]
      if is_past_deadline { lines.push("That was after the last day. Tell your coach.") }
      lines + not_valid.map(was_not_good)
    }
  }
}

// It names the same papers as the coach's sentence does, but with one date to a sentence.
fn does_not_fit(conflict: Conflict, bundle: Bundle) -> Text {
  claim mentions(result, conflict.ending)
  claim (any it in conflict.too_late { it.source is :today })
    or every other in conflict.too_late { accounts_for(result, other, bundle) }

  last = long(conflict.ending.days.last else panic("only what ends can conflict"))
  is_or_was = if conflict.is_past() { "was" } else { "is" }
  var text = match conflict.ending.source {
    :paper(paper) => "{paper.terms.name} {is_or_was} good only until {last}."
    :deadline => "The last day to send your papers {is_or_was} {last}."
    else => "Your day to send your papers {is_or_was} {last}."
  }

  if conflict.is_past() { return text }
  for other in conflict.too_late { text.add(" {comes_too_late(other, bundle)}") }
  text
}

fn comes_too_late(limit: Limit, bundle: Bundle) -> Text {
  claim accounts_for(result, limit, bundle)

  first = long(limit.days.first)
  :paper(paper) = limit.source else return "Your day to send your papers is {first}."
  verb = if paper.progress is :needed { "cannot" } else { "will not" }
  with_needs("{paper.terms.name} {verb} come before {first}.", bundle.awaited_by(paper))
}

fn would_be_too_old(lapse: Lapse) -> Text {
  spec subject = lapse.card.paper.terms.name
  claim match lapse.cause {
    :weekend => result.starts_with(subject)
    :slow_chain(end) => result.starts_with(subject) and result.contains(end.paper.terms.name)
    :missed_submission(end, day) => result.starts_with("You need {subject}")
      and result.contains(end.paper.terms.name)
      and result.ends_with("{long(day)}.")
  }

  name = lapse.card.paper.terms.name
  match lapse.cause {
    :weekend => "{name} would be too old before you could send it. {not_at_weekends}"
    :slow_chain(end) => "{name} would be too old before {end.paper.terms.name} could come."
    :missed_submission(end, day) =>
      "You need {name} early, for {end.paper.terms.name}. It would be too old on {long(day)}."
  }
}

fn cannot_get(paper: Paper) -> Text { "You cannot get this paper: {paper.terms.name}." }

fn was_not_good(paper: Paper) -> Text {
  "This paper was not good on that day: {paper.terms.name}. Tell your coach."
}

fn steps_of(plan: Plan, client: Client, today: Day) -> List<Step> {
  claim every timing in plan.timings {
    is_told(timing, client.bundle, result, has_late_paper(plan, today))
  }

  claim any step in result { step.kind == :send }
  claim every step in result { step.kind != :send or step.sends(plan, today) }

  late = plan.late_papers(today)
  var steps = List<Step>()
  for at, timing in plan.timings {
    invariant every it in plan.timings[..at] {
      is_told(it, client.bundle, steps, has_late_paper(plan, today))
    }

    if timing.paper.issue() is not none { continue }
    if timing.apply is some(apply) {
      steps.push(applying(timing, apply, client, not late.is_empty()))
    }

    steps.push(arrival(timing, today))
  }

  steps.push(sending(plan, client, late))

  // Steps on the same day keep the timings' order, so each follows those of the papers that it
  // needs.
  steps.sorted_by(step => step.day)
}

const not_at_weekends = "You cannot apply on Saturday or Sunday."
const do_not_apply_yet = "Do not apply before this day. The paper could get too old."

fn applying(timing: Timing, apply: DaysToApply, client: Client, is_any_late: Bool) -> Step {
  claim result.tells(timing, client.bundle, apply) and result.warns(timing, is_any_late)

  terms = timing.paper.terms
  var lines = List<Text>()
  if timing.is_delayed() { lines.push(do_not_apply_yet) }
  if terms.is_weekdays_only { lines.push(not_at_weekends) }
  lines.append(
    client.bundle.needed_by(timing.paper).map(it => "You need this first: {it.terms.name}.")
  )
  if is_any_late and terms.lifespan is not none {
    lines.push("Another paper is late. Ask your coach before you apply.")
  }

  if not terms.note.is_empty() { lines.push(terms.note) }
  if terms.cost > 0 { lines.push("It costs {client.profile.price(terms.cost)}.") }
  if apply.latest > apply.best {
    lines.push(last_day_to_apply(apply.latest))
  } else {
    lines.push("If you miss this day, tell your coach.")
  }

  Step { kind: :apply, day: apply.best, title: "Apply for: {terms.name}", lines }
}

fn last_day_to_apply(day: Day) -> Text { "The last day to apply is {long(day)}." }

fn arrival(timing: Timing, today: Day) -> Step {
  name = timing.paper.terms.name
  if timing.paper.is_late(today) {
    return Step {
      kind: :ask,
      day: today,
      title: "Ask about: {name}",
      lines: ["It is late. Ask when it will come. Then tell your coach."],
    }
  }

  Step { kind: :arrival, day: timing.valid.first, title: "You should get: {name}", lines: [] }
}

fn sending(plan: Plan, client: Client, late: [Paper]) -> Step {
  unsent = plan.timings.filter(timing => timing.paper.submitted_on() is none)
  var lines = late.map(paper => "Do not send until you have: {paper.terms.name}.")
  lines.push("Send these:")
  checklist = unsent.map(timing => timing.paper.terms.name)

  // A date that the coach has fixed may be an appointment, so no later one is offered.
  last = if client.bundle.dates.chosen_day is none { plan.window.last } else { none }
  closing = last.map(day => "The last day to send them is {long(day)}.")

  recipient = client.profile.recipient
  to = if recipient.is_empty() { "" } else { " to {recipient}" }
  Step { kind: :send, day: plan.day, title: "Send your papers{to}", lines, checklist, closing }
}

fn describe_in_hand(paper: Paper, today: Day) -> Text? {
  if paper.is_unobtainable { return none }

  validity = match paper.terms.validity(try paper.issue()).last {
    none => "It has no end date."
    some(last) if last < today => "It was good until {long(last)}."
    some(last) => "It is good until {long(last)}."
  }

  sent = if paper.submitted_on() is some(day) { " You sent it on {long(day)}." } else { "" }
  "{paper.terms.name}. {validity}{sent}"
}

spec fn is_in_hand(paper: Paper) -> Bool {
  paper.progress is :held(_) | :submitted(_, _) and not paper.is_unobtainable
}

spec fn has_late_paper(plan: Plan, today: Day) -> Bool {
  any it in plan.timings { it.paper.is_late(today) }
}

spec fn is_told(timing: Timing, bundle: Bundle, steps: [Step], is_any_late: Bool) -> Bool {
  apply = timing.apply else return true
  timing.paper.progress is not :needed or any step in steps {
    step.tells(timing, bundle, apply) and step.warns(timing, is_any_late)
  }
}

spec fn Step.warns(self, timing: Timing, is_any_late: Bool) -> Bool {
  not is_any_late
    or timing.paper.terms.lifespan is none
    or @lines.has("Another paper is late. Ask your coach before you apply.")
}

spec fn Step.tells(self, timing: Timing, bundle: Bundle, apply: DaysToApply) -> Bool {
  @kind == :apply
    and @day == apply.best
    and @title.ends_with(timing.paper.terms.name)
    and (not timing.is_delayed() or @lines.first() == do_not_apply_yet)
    and (not timing.paper.terms.is_weekdays_only
      or @lines.has("You cannot apply on Saturday or Sunday."))
    and (every it in bundle.needed_by(timing.paper) {
      @lines.has("You need this first: {it.terms.name}.")
    })
    and (apply.latest <= apply.best or @lines.has(last_day_to_apply(apply.latest)))
}

spec fn Step.sends(self, plan: Plan, today: Day) -> Bool {
  @day == plan.day and every it in plan.timings {
    not it.paper.is_late(today) or @lines.has("Do not send until you have: {it.paper.terms.name}.")
  }
}
