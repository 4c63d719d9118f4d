// Tells the coach why there's no window. The client's simpler words are in handouts.stet.
import ./bundles { Bundle }
import ./conflicts { Conflict, Limit }
import ./days { Day, long }
import ./lapses { Lapse }
import ./papers { Paper }
import ./phrases { accounts_for, mentions, with_needs }

// Names what ends too soon, and then each thing that it can't wait for.
pub fn of_conflict(conflict: Conflict, bundle: Bundle) -> Text {
  claim mentions(result, conflict.ending)
  claim (any it in conflict.too_late { it.source is :today })
    or every other in conflict.too_late { accounts_for(result, other, bundle) }

  last = conflict.ending.days.last else panic("only what ends can conflict")

  // What's over already conflicts with all that's to come, and listing that wouldn't help.
  if conflict.is_past() {
    return match conflict.ending.source {
      :paper(paper) => "{paper.terms.name} ran out on {long(last)}."
      :deadline => "The deadline, {long(last)}, has passed."
      else => "The chosen submission date, {long(last)}, has passed."
    }
  }

  ending = match conflict.ending.source {
    :paper(paper) => "{paper.terms.name} is valid until"
    :deadline => "The deadline is"
    else => "The chosen submission date is"
  }

  var text = "{ending} {long(last)}, but "
  for at, other in conflict.too_late {
    invariant every it in conflict.too_late[..at] { accounts_for(text, it, bundle) }

    clause = begins_later(other, last)
    awaited: List<Paper> = if other.source is :paper(paper) { bundle.awaited_by(paper) } else { [] }
    is_last = at == conflict.too_late.size - 1
    if awaited.is_empty() and not is_last {
      text.add("{clause}, and ")
    } else {
      // What a paper needs comes right after it, so that it's clear which paper "It" is.
      text.add(with_needs("{clause}.", awaited))
      if not is_last { text.add(" And ") }
    }
  }

  text
}

fn begins_later(limit: Limit, missed: Day) -> Text {
  claim mentions(result, limit)

  subject = match limit.source {
    :paper(paper) if paper.progress is :needed => "{paper.terms.name} can’t arrive before"
    :paper(paper) => "{paper.terms.name} isn’t due until"
    else => "the chosen submission date is"
  }

  "{subject} {long(limit.days.first)} ({days.count_text(limit.days.first - missed)} later)"
}

pub fn of_lapse(lapse: Lapse) -> Text {
  claim result.starts_with(lapse.card.paper.terms.name)
  claim match lapse.cause {
    :weekend => true
    :slow_chain(end) => result.contains(end.paper.terms.name)
    :missed_submission(end, day) =>
      result.contains(end.paper.terms.name) and result.ends_with("{long(day)}.")
  }

  name = lapse.card.paper.terms.name
  match lapse.cause {
    :weekend => "{name} would run out before the bundle could be submitted. It can’t be applied for at weekends."
    :slow_chain(end) => "{name} would run out before {end.paper.terms.name} could come."
    :missed_submission(end, day) => "{name} must come in time for {end.paper.terms.name}, and would run out before a submission on {long(day)}."
  }
}
