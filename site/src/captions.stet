// The short lines on cards, offers and buttons.
import ./bundles { Bundle, Dates }
import ./days { Day, EnteredDay, short }
import ./outlooks { Outlook }
import ./papers { Issue, Terms }
import ./requirements { Requirement }
import ./verdicts { Tone }

pub data Caption { text: Text, tone: Tone = :quiet }

pub fn of(card: Requirement, bundle: Bundle, outlook: Outlook, today: Day) -> List<Caption> {
  paper = card.paper
  if paper.is_unobtainable { return [Caption { text: "Unobtainable", tone: :bad }] }

  // Once the bundle has gone, it no longer matters that a paper has run out since.
  judged_on = if outlook is :submitted(day, _, _) { day } else { today }
  awaited = bundle.awaited_by(paper)
  var lines: List<Caption> = match paper.progress {
    :needed if not awaited.is_empty() =>
      awaited.map(other => Caption { text: "Waiting for: {other.terms.name}", tone: :waiting })
    :needed => [when_to_apply(card, outlook, today)]
    :applied(application) => [
      Caption { text: "Applied for {short(application.day)}" },
      when_due(paper.terms.due(application), today),
    ]
    :held(issue) => [how_long_valid(paper.terms, issue, judged_on)]
    :submitted(issue, day) => [
      Caption { text: "Submitted {short(day)}" },
      how_long_valid(paper.terms, issue, judged_on),
    ]
  }

  if outlook.blames(card) {
    lines.push(Caption { text: "Its dates conflict", tone: :bad })
  }

  lines
}

fn when_to_apply(card: Requirement, outlook: Outlook, today: Day) -> Caption {
  plan = outlook.plan() else return Caption { text: "No date until there’s a plan" }
  timing = plan.timings.first_where(it => it.id == card.id) else panic("a plan times every paper")
  apply = timing.apply else panic("a needed paper has a day to apply")
  if timing.is_delayed() {
    return Caption { text: "Delay until {short(apply.best)}", tone: :waiting }
  }

  if apply.best > today { return Caption { text: "Apply on {short(apply.best)}" } }
  Caption { text: "Apply today", tone: :good }
}

fn when_due(due: Day, today: Day) -> Caption {
  if due < today {
    return Caption { text: "Late: was due {short(due)}", tone: :bad }
  }

  Caption { text: "Due {short(due)}" }
}

fn how_long_valid(terms: Terms, issue: Issue, day: Day) -> Caption {
  last = terms.validity(issue).last else return Caption { text: "Never runs out" }
  if last < day { return Caption { text: "Ran out {short(last)}", tone: :bad } }
  Caption { text: "Valid until {short(last)}" }
}

pub fn describe(terms: Terms) -> Text {
  lifespan = if terms.lifespan is some(it) { "lasts {it.text()}" } else { "no expiry" }
  "Takes {terms.wait.text()} · {lifespan}"
}

pub fn effect_of_switching(
  bundle: Bundle,
  requirement_id: Int,
  paper_id: Int,
  today: EnteredDay,
) -> Caption {
  var trial = copy bundle
  if edit trial.requirement(requirement_id) is some(requirement) { requirement.switch_to(paper_id) }
  match outlooks.of(trial, today) {
    :planned(plan) | :ready(plan) => Caption {
      text: "Could submit on {short(plan.day)}",
      tone: :good,
    }
    :no_window(_, _) | :tangled => Caption { text: "Leaves no shared window", tone: :bad }
    :submitted(_, _, _) => Caption { text: "Has been submitted already" }
    :blocked(_) | :empty => Caption { text: "Another paper is unobtainable too" }
  }
}

pub fn describe_dates(dates: Dates) -> Text {
  when = if dates.chosen_day is some(day) { "on {short(day)}" } else { "as soon as possible" }
  deadline = if dates.deadline is some(day) { " · deadline {short(day)}" } else { "" }
  "Submit {when}{deadline} · {days.count_text(dates.spare_days)} to spare"
}
