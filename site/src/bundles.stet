// A bundle is all the requirements of one application, which have to be met on the same day.
import json { Json }
import ./days { Day, EnteredDay }
import ./entries { Mistake }
import ./links
import ./papers { Money, Paper, Terms }
import ./requirements { Requirement }

pub type SpareDays = Int where 0 <= it <= 365, "Enter a whole number from 0 to 365."

// `chosen_day` fixes the submission date, as for an appointment. Without it, the bundle goes as
// soon as it can. New papers are timed to last `spare_days` beyond that, in case something slips.
pub data Dates {
  chosen_day: EnteredDay? = none,
  deadline: EnteredDay? = none,
  spare_days: SpareDays = 30,
}

pub data Bundle { requirements: List<Requirement> = [], dates: Dates = Dates {} }
pub Bundle is Json

// The papers that are on the board, which leaves out the substitutes that aren't in use.
pub fn Bundle.papers(self) -> List<Paper> { @requirements.map(requirement => requirement.paper) }

pub fn Bundle.requirement(self, id: Int) -> edit Requirement? {
  @requirements.first_where(requirement => requirement.id == id)
}

// The papers on the board that have to come before this one can be applied for.
pub fn Bundle.needed_by(self, paper: Paper) -> List<Paper> {
  claim every other: Paper {
    result.has(other)
      == (paper.progress is :needed
        and any it in @requirements { it.paper == other and paper.terms.needs.has(it.id) })
  }

  @requirements.filter(it => paper.needs(it.id)).map(it => it.paper)
}

pub fn Bundle.awaited_by(self, paper: Paper) -> List<Paper> {
  claim every other: Paper {
    result.has(other)
      == (@needed_by(paper).has(other)
        and (other.progress is :needed | :applied(_) or other.is_unobtainable))
  }

  @needed_by(paper).filter(other => not other.is_in_hand())
}

// Saves a form, unless that would make a loop. Another tab may have deleted a requirement while the
// form was open, so a link to one that's gone is left out.
pub fn Bundle.enter(edit self, entered: Requirement) {
  spec kept = entered.linked_within(old @ids())

  // Only a loop is refused, and then nothing is saved.
  claim if fails {
    identical(self, old self) and links.has_loop(old @requirements + [entered])
  }

  claim if succeeds { not links.has_loop(@requirements) }
  claim if links.all_lead_somewhere(old @requirements) { links.all_lead_somewhere(@requirements) }

  // Saving a form moves no card, and touches no other requirement.
  claim every at, earlier in old @requirements {
    @requirements.get(at) is some(now)
      and if earlier.id == entered.id {
        now.paper == Paper { ..earlier.paper, terms: now.paper.terms }
      } else {
        now == earlier
      }
  }

  claim fails
    or if any it in old @requirements { it.id == entered.id } {
      @requirements.size == old @requirements.size
    } else {
      @requirements == old @requirements + [kept]
    }

  // What was entered is saved, and the coach's own dates stay as they were.
  claim @dates == old @dates
  claim fails or any it in @requirements {
    it.id == entered.id
      and it.title == entered.title
      and every typed in [kept.paper] + kept.substitutes {
        any paper in [it.paper] + it.substitutes {
          paper.id == typed.id and paper.terms == typed.terms
        }
      }
  }

  var changed = copy self
  changed.put(entered.linked_within(@ids()))
  if links.find_loop(changed.requirements) is some(cards) {
    titles = (cards + cards[..1]).map(card => card.title)
    fail Mistake {
      text: "That would make a loop: {titles[0]} needs {titles[1..].join(", which needs ")}.",
    }
  }

  self = changed
}

pub fn Bundle.delete(edit self, id: Int) {
  claim links.all_lead_somewhere(@requirements)
  claim links.has_loop(old @requirements) or not links.has_loop(@requirements)

  // Nothing else changes, apart from the links to it.
  spec others = (old @requirements).filter(it => it.id != id)
  claim @dates == old @dates and @requirements.size == others.size
  claim every at, it in @requirements {
    it.is_linked_within(others[at], others.map(other => other.id))
  }

  @requirements.retain(it => it.id != id)
  ids = @ids()
  @requirements = @requirements.map(it => it.linked_within(ids))
}

fn Bundle.ids(self) -> List<Int> { @requirements.map(requirement => requirement.id) }

fn Bundle.put(edit self, entered: Requirement) {
  if edit @requirement(entered.id) is some(known) {
    known.revise(entered)
  } else {
    @requirements.push(entered)
  }
}

pub fn Bundle.is_met_on(self, day: Day) -> Bool {
  @requirements.all(requirement => requirement.is_met_on(day))
}

// A bundle has been submitted once its last paper has.
pub fn Bundle.submitted_on(self) -> EnteredDay? {
  claim if result is some(day) {
    every requirement in @requirements {
      requirement.paper.submitted_on() is some(sent) and sent <= day
    }
  }

  claim if result is some(day) {
    any requirement in @requirements { requirement.paper.submitted_on() == day }
  }

  if @requirements.any(requirement => requirement.paper.submitted_on() is none) { return none }
  @requirements.filter_map(requirement => requirement.paper.submitted_on()).max()
}

pub fn Bundle.submit_held(edit self, day: EnteredDay) {
  // It sends just the held papers that are valid on that day, and changes nothing else.
  claim @dates == old @dates and @requirements.size == old @requirements.size
  claim every at, earlier in old @requirements {
    paper = earlier.paper
    @requirements[at]
      == if paper.progress is :held(issue) and paper.is_valid_on(day) {
        Requirement { ..earlier, paper: Paper { ..paper, progress: :submitted(issue, day) } }
      } else {
        earlier
      }
  }

  for edit requirement in @requirements {
    if requirement.paper.progress is :held(issue) and requirement.is_met_on(day) {
      requirement.paper.progress = :submitted(issue, day)
    }
  }
}

// The same requirements, for someone who has applied for nothing yet. A paper's details are its
// note and its first day to apply, which may have been meant for just one client.
pub fn Bundle.started_afresh(self, keeps_details: Bool) -> Bundle {
  // One client's progress and marks never reach another, even on a substitute. Nor do the details,
  // unless they're asked for.
  claim result.dates == Dates {}
  claim every it in result.requirements {
    every paper in [it.paper] + it.substitutes {
      paper.progress is :needed
        and not paper.is_unobtainable
        and (keeps_details or (paper.terms.note.is_empty() and paper.terms.opens is none))
    }
  }

  // All the other terms do. Each requirement keeps its id, so the links still lead to it.
  claim result.requirements.size == @requirements.size
  claim every at, it in result.requirements {
    model = @requirements[at]
    it.id == model.id
      and it.title == model.title
      and is_copy(it.paper.terms, model.paper.terms, keeps_details)
      and it.substitutes.size == model.substitutes.size
      and every place, other in it.substitutes {
        is_copy(other.terms, model.substitutes[place].terms, keeps_details)
      }
  }

  claim every at, it in result.requirements {
    every id: Int { it.links_to(id) == @requirements[at].links_to(id) }
  }

  requirements = @requirements.map(it => Requirement {
    ..it,
    paper: unstarted(it.paper, keeps_details),
    substitutes: it.substitutes.map(other => unstarted(other, keeps_details)),
  })

  Bundle { requirements }
}

fn unstarted(paper: Paper, keeps_details: Bool) -> Paper {
  terms = if keeps_details { paper.terms } else { Terms { ..paper.terms, note: "", opens: none } }
  Paper { id: paper.id, terms }
}

pub fn Bundle.total_cost(self) -> Money { @papers().sum(paper => paper.terms.cost) }

// A fee is paid with its application.
pub fn Bundle.left_to_pay(self) -> Money {
  @papers().filter(paper => paper.progress is :needed).sum(paper => paper.terms.cost)
}

spec fn is_copy(terms: Terms, model: Terms, keeps_details: Bool) -> Bool {
  model
    == if keeps_details { terms } else { Terms { ..terms, note: model.note, opens: model.opens } }
}
