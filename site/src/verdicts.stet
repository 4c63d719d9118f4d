// Sums up an outlook for the coach, in a stamp, a headline and a line of detail.
import ./days { Day, Period, long }
import ./outlooks { Outlook }
import ./papers { Paper }
import ./phrases { on_day }

pub type Tone = quiet | waiting | good | bad

pub data Verdict { stamp: Text, tone: Tone, headline: Text, detail: Text }

pub fn of(outlook: Outlook, today: Day) -> Verdict {
  claim (result.stamp == "Ready") == (outlook is :ready(_))
  claim (result.tone == :good) == (outlook is :ready(_) | :submitted(_, [], false))

  // Nobody is told to aim for today while a paper is late.
  claim if outlook is :planned(plan) {
    (result.headline == "Waiting for a late paper")
      == (plan.day == today and any it in plan.timings { it.paper.is_late(today) })
  }

  // Any other headline for a plan gives the submission date.
  claim if outlook.plan() is some(plan) and result.headline != "Waiting for a late paper" {
    result.headline.ends_with(on_day(plan.day, today))
  }

  match outlook {
    :empty => Verdict {
      stamp: "New",
      tone: :quiet,
      headline: "Nothing to plan yet",
      detail: "Add each thing that the licensing body asks for, with its wait, cost and lifespan.",
    }
    :blocked(stuck) => Verdict {
      stamp: "Blocked",
      tone: :bad,
      headline: "{stuck.size.with_noun("paper is", "papers are")} unobtainable",
      detail: "There can be no plan until every requirement has a paper that can be obtained.",
    }
    :tangled => Verdict {
      stamp: "Blocked",
      tone: :bad,
      headline: "These links can’t be followed",
      detail: "What’s ticked under “Needs first” makes a loop, or a wait of thousands of years.",
    }
    :no_window(_, _) => Verdict {
      stamp: "No window",
      tone: :bad,
      headline: "These dates conflict",
      detail: "There is no day on which the bundle can be submitted with every paper valid.",
    }
    :planned(plan) => Verdict {
      stamp: "Not ready yet",
      tone: :waiting,
      headline: if plan.day == today and not plan.late_papers(today).is_empty() {
        "Waiting for a late paper"
      } else {
        "Aim to submit {on_day(plan.day, today)}"
      },
      detail: "Everything should be valid together {span(plan.window)}.",
    }
    :ready(plan) => Verdict {
      stamp: "Ready",
      tone: :good,
      headline: "Ready to submit {on_day(plan.day, today)}",
      detail: "Every requirement is met {span(plan.window)}.",
    }
    :submitted(day, not_valid, is_past_deadline) =>
      after_submitting(day, not_valid, is_past_deadline)
  }
}

fn after_submitting(day: Day, not_valid: [Paper], is_past_deadline: Bool) -> Verdict {
  headline = "Submitted on {long(day)}" + if is_past_deadline { ", after the deadline" } else { "" }
  if not not_valid.is_empty() {
    names = not_valid.map(paper => paper.terms.name).join(", ")
    return Verdict {
      stamp: "Incomplete",
      tone: :bad,
      headline,
      detail: "Not valid on that day: {names}.",
    }
  }

  detail = "Every paper was valid on that day."
  if is_past_deadline {
    return Verdict { stamp: "Late", tone: :bad, headline, detail }
  }

  Verdict { stamp: "Submitted", tone: :good, headline, detail }
}

fn span(window: Period) -> Text {
  last = window.last else return "from {long(window.first)} onward"
  if last == window.first { return "on {long(last)} only" }
  "from {long(window.first)} to {long(last)}, which is {days.count_text(last - window.first + 1)}"
}
