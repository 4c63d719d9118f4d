// The words that the coach's and the client's sentences have in common, and what both must say.
import ./bundles { Bundle }
import ./conflicts { Limit }
import ./days { Day, long }
import ./papers { Paper }

pub fn on_day(day: Day, today: Day) -> Text {
  claim if day == today { result == "today" } else { result.ends_with(long(day)) }

  if day == today { "today" } else { "on {long(day)}" }
}

// Follows a sentence about a paper with one for each paper that it's waiting for.
pub fn with_needs(sentence: Str, awaited: [Paper]) -> Text {
  claim result.starts_with(sentence) and (result == sentence) == awaited.is_empty()
  claim every other in awaited { result.contains(" It needs {other.terms.name} first.") }

  var text: Text = sentence
  for other in awaited { text.add(" It needs {other.terms.name} first.") }
  text
}

pub spec fn mentions(text: Str, limit: Limit) -> Bool {
  if limit.source is :paper(paper) { text.contains(paper.terms.name) } else { true }
}

pub spec fn accounts_for(text: Str, limit: Limit, bundle: Bundle) -> Bool {
  :paper(paper) = limit.source else return true
  text.contains(paper.terms.name) and says_what_it_needs(text, paper, bundle)
}

pub spec fn says_what_it_needs(text: Str, paper: Paper, bundle: Bundle) -> Bool {
  every other in bundle.awaited_by(paper) { text.contains(" It needs {other.terms.name} first.") }
}
