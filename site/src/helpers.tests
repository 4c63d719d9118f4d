import time
import ./bundles { Bundle, Dates }
import ./chains
import ./conflicts { Conflict }
import ./requirements { Requirement }
import ./days { EnteredDay, Lifespan, LifespanCount, Wait, WaitCount }
import ./outlooks
import ./plans { Plan }
import ./papers { Issue, Paper, Progress, Terms }

pub fn day(date: Str) -> EnteredDay {
  (time.Date.parse(date) else panic("a test's date should be a real one")).day_number()
}

// The wait and the lifespan are in days, so that a test's answers can be worked out by hand.
pub fn paper(
  name: Str,
  wait: WaitCount = 0,
  lasts: LifespanCount? = none,
  progress: Progress = :needed,
) -> Paper {
  lifespan = lasts.map(count => Lifespan { count, unit: :days })
  Paper {
    id: 0,
    terms: Terms { name, wait: Wait { count: wait, unit: :days }, lifespan },
    progress,
  }
}

// The same in weeks and months, as an office would give them.
pub fn office_paper(
  name: Str,
  weeks: WaitCount,
  months: LifespanCount? = none,
  progress: Progress = :needed,
) -> Paper {
  lifespan = months.map(count => Lifespan { count, unit: :months })
  Paper {
    id: 0,
    terms: Terms { name, wait: Wait { count: weeks, unit: :weeks }, lifespan },
    progress,
  }
}

pub fn held(issued: EnteredDay) -> Progress { :held(Issue { day: issued }) }

pub fn submitted(issued: Str, on: Str) -> Progress {
  :submitted(Issue { day: day(issued) }, day(on))
}

pub fn lost(one: Paper) -> Paper { Paper { ..one, is_unobtainable: true } }

pub fn needing(one: Paper, ids: List<Int>) -> Paper {
  Paper { ..one, terms: Terms { ..one.terms, needs: ids } }
}

pub fn on_weekdays(one: Paper) -> Paper {
  Paper { ..one, terms: Terms { ..one.terms, is_weekdays_only: true } }
}

// Turns a generated bundle into one that the page could have saved. Each card and each paper gets
// an id of its own, and each link leads to an earlier card.
pub fn as_saved(generated: Bundle) -> Bundle {
  var bundle = copy generated
  for at, edit card in bundle.requirements {
    card.id = at
    card.paper = renumbered(card.paper, 0, at)
    for place, edit other in card.substitutes { other = renumbered(other, place + 1, at) }
  }

  bundle
}

fn renumbered(one: Paper, id: Int, earlier_cards: Int) -> Paper {
  if earlier_cards == 0 { return needing(Paper { ..one, id }, []) }
  needing(Paper { ..one, id }, one.terms.needs.map(link => link.floor_mod(earlier_cards)))
}

// Each paper meets a requirement of its own, and both are numbered from 1.
pub fn bundle_of(papers: [Paper], dates: Dates = Dates {}) -> Bundle {
  var bundle = Bundle { dates }
  for at, each_paper in papers {
    id = at + 1
    bundle.requirements.push(Requirement {
      id,
      title: "Requirement {id}",
      paper: Paper { ..each_paper, id },
    })
  }

  bundle
}

// The same, with each requirement named after its paper.
pub fn titled_bundle(papers: [Paper], dates: Dates = Dates {}) -> Bundle {
  var bundle = bundle_of(papers, dates)
  for edit card in bundle.requirements { card.title = card.paper.terms.name }
  bundle
}

pub const translation = office_paper("Translation", 4)
pub const police_check = office_paper("Police check", 3, months: 3)

// An evaluation that can't start without the translation, and a police check that needs neither.
pub fn linked_bundle() -> Bundle {
  titled_bundle([translation, needing(office_paper("Evaluation", 20), [1]), police_check])
}

// Fingerprints that are taken on weekdays only and last three months, beside a slow evaluation.
pub fn fingerprints_bundle(wait: WaitCount) -> Bundle {
  var prints = on_weekdays(office_paper("Fingerprints", 0, months: 3))
  prints.terms.wait = Wait { count: wait, unit: :days }
  titled_bundle([prints, office_paper("Evaluation", 20)])
}

// A test that's booked on weekdays only, and can't be until Saturday 10 April 2027.
pub fn saturday_opening_bundle() -> Bundle {
  var english = on_weekdays(office_paper("English test", 6, months: 24))
  english.terms.opens = day("2027-04-10")
  titled_bundle([english, office_paper("Evaluation", 20)])
}

// A permit for weekdays only. From 1 March 2027, the paper that it needs comes on a Saturday.
pub fn saturday_arrival_bundle() -> Bundle {
  permit = on_weekdays(needing(office_paper("Permit", 4), [1]))
  titled_bundle([paper("Translation", wait: 12), permit, office_paper("Evaluation", 20)])
}

pub fn plan_of(bundle: Bundle, today: EnteredDay) -> Plan {
  outlooks.of(bundle, today).plan() else panic("this bundle should have a plan")
}

pub fn conflicts_of(bundle: Bundle, today: EnteredDay) -> List<Conflict> {
  chained = chains.of(bundle, today) else panic("this bundle should have no loop")
  conflicts.find(conflicts.limits(chained, bundle.dates, today))
}
