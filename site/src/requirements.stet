// A requirement is one thing that the licensing body asks for, and one card on the board.
import json { Json }
import ./days { Day }
import ./papers { Paper, Terms }

// `paper` is the one that the plan relies on, and `substitutes` are the others that the coach has
// entered as acceptable.
pub data Requirement { key id: Int, title: Text, paper: Paper, substitutes: List<Paper> = [] }
pub Requirement is Json

pub fn Requirement.all_papers(self) -> List<Paper> { [@paper] + @substitutes }

pub fn Requirement.is_met_on(self, day: Day) -> Bool { @paper.is_valid_on(day) }

// A substitute's links count here, since it may be put on the board at any time.
pub fn Requirement.links_to(self, id: Int) -> Bool {
  @paper.terms.needs.has(id) or @substitutes.any(other => other.terms.needs.has(id))
}

// Removes each link that isn't to one of these requirements.
pub fn Requirement.linked_within(self, ids: [Int]) -> Requirement {
  claim result.is_linked_within(self, ids)
  claim every id: Int { result.links_to(id) == (@links_to(id) and ids.has(id)) }

  Requirement {
    ..self,
    paper: paper_linked_within(@paper, ids),
    substitutes: @substitutes.map(other => paper_linked_within(other, ids)),
  }
}

fn paper_linked_within(paper: Paper, ids: [Int]) -> Paper {
  Paper {
    ..paper,
    terms: Terms { ..paper.terms, needs: paper.terms.needs.filter(id => ids.has(id)) },
  }
}

pub fn Requirement.offers(self) -> List<Paper> {
  // Nothing is offered that the coach didn't enter here, or that's known to be out of reach.
  claim every offer in result { @substitutes.has(offer) and not offer.is_unobtainable }
  claim every other in @substitutes { other.is_unobtainable or result.has(other) }

  @substitutes.filter(other => not other.is_unobtainable)
}

// Puts an offered paper on the board. The one that it replaces becomes a substitute, and keeps its
// dates in case the coach goes back to it.
pub fn Requirement.switch_to(edit self, paper_id: Int) {
  spec is_offered = any other in old @substitutes {
    other.id == paper_id and not other.is_unobtainable
  }

  claim if is_offered {
    @paper.id == paper_id and not @paper.is_unobtainable
  } else {
    identical(self, old self)
  }

  claim if is_offered { (old @substitutes).has(@paper) }

  // The links stay as they were, so no loop is made.
  claim @id == old @id and every id: Int { @links_to(id) == old @links_to(id) }

  // No paper is lost, changed or made up.
  claim is_permutation([@paper] + @substitutes, [old @paper] + old @substitutes)

  at = @substitutes.find_where(other => other.id == paper_id and not other.is_unobtainable)
    else return
  @paper = replace(edit @substitutes[at], @paper)
}

pub fn Requirement.mark(edit self, paper_id: Int, is_unobtainable: Bool) {
  // Marking never picks a substitute for the coach, or adds one.
  claim @paper == Paper { ..old @paper, is_unobtainable: @paper.is_unobtainable }
  claim @substitutes.size == old @substitutes.size
  claim every at, other in @substitutes { other.terms == (old @substitutes)[at].terms }
  claim every paper in [@paper] + @substitutes {
    if paper.id == paper_id { paper.is_unobtainable == is_unobtainable }
  }

  // It changes no dates, and no other paper's mark.
  claim if @paper.id != paper_id { @paper == old @paper }
  claim every at, other in @substitutes {
    earlier = (old @substitutes)[at]
    other == if earlier.id == paper_id { Paper { ..earlier, is_unobtainable } } else { earlier }
  }

  if @paper.id == paper_id { @paper.is_unobtainable = is_unobtainable }
  for edit other in @substitutes {
    if other.id == paper_id { other.is_unobtainable = is_unobtainable }
  }
}

// Takes the terms from a form. The form knows nothing of how far each paper has got, or of which is
// in use, and those may have changed while it was open.
pub fn Requirement.revise(edit self, entered: Requirement) {
  spec before = [old @paper] + old @substitutes
  spec typed = [entered.paper] + entered.substitutes

  claim @id == old @id and @title == entered.title

  // The same paper stays in use, and no paper's dates or mark change.
  claim @paper == Paper { ..old @paper, terms: @paper.terms }
  claim every other in @substitutes {
    if any it in before { it.id == other.id } {
      any it in before { other == Paper { ..it, terms: other.terms } }
    } else {
      typed.has(other)
    }
  }

  // All that's on the form is saved, and there's no substitute that isn't on it.
  claim every it in typed {
    any paper in [@paper] + @substitutes { paper.id == it.id and paper.terms == it.terms }
  }

  claim every other in @substitutes {
    any it in typed { other.id == it.id and other.terms == it.terms }
  }

  known = @all_papers()
  in_use = @paper.id
  var revised = entered.all_papers().map(paper => {
    earlier = known.first_where(it => it.id == paper.id) else paper
    Paper { ..earlier, terms: paper.terms }
  })

  @title = entered.title
  if revised.find_where(paper => paper.id == in_use) is some(at) { @paper = revised.remove(at) }
  @substitutes = revised
}

pub spec fn Requirement.is_linked_within(self, earlier: Requirement, ids: [Int]) -> Bool {
  @id == earlier.id
    and @title == earlier.title
    and keeps_only(@paper, earlier.paper, ids)
    and @substitutes.size == earlier.substitutes.size
    and every at, other in @substitutes { keeps_only(other, earlier.substitutes[at], ids) }
}

spec fn keeps_only(paper: Paper, earlier: Paper, ids: [Int]) -> Bool {
  paper == Paper { ..earlier, terms: Terms { ..earlier.terms, needs: paper.terms.needs } }
    and every id: Int {
      paper.terms.needs.has(id) == (earlier.terms.needs.has(id) and ids.has(id))
    }
}
