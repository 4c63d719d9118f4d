// A requirement as it's being typed, and how that becomes a saved one.
import time
import unicode
import ./days { Lifespan, Wait }
import ./entries { Mistake, is_day, optional_day, required_text, shown_date }
import ./lengths { LifespanEntry, WaitEntry }
import ./papers { Cost, Paper, Terms }
import ./requirements { Requirement }

pub data PaperForm {
  key id: Int,
  name: Text = "",
  wait: WaitEntry = WaitEntry {},
  cost: Cost? = none,
  lifespan: LifespanEntry = :lasts(none, :months),
  opens: time.Date? = none,
  note: Text = "",
  needs: List<Int> = [],
  is_weekdays_only: Bool = false,
}

// The paper in use comes first. They're all in one list so that what's typed for a paper stays with
// it, if another tab chooses a substitute while the form is open.
pub data RequirementForm {
  id: Int,
  title: Text = "",
  papers: List<PaperForm> = [PaperForm { id: 0 }],
}

pub fn RequirementForm.new(requirement: Requirement) -> RequirementForm {
  claim result.shows(requirement)

  RequirementForm {
    id: requirement.id,
    title: requirement.title,
    papers: requirement.all_papers().map(form_for),
  }
}

fn form_for(paper: Paper) -> PaperForm {
  terms = paper.terms
  PaperForm {
    id: paper.id,
    name: terms.name,
    wait: WaitEntry { count: terms.wait.count, unit: terms.wait.unit },
    cost: terms.cost,
    lifespan: if terms.lifespan is some(it) { :lasts(it.count, it.unit) } else { :endless },
    opens: shown_date(terms.opens),
    note: terms.note,
    needs: terms.needs,
    is_weekdays_only: terms.is_weekdays_only,
  }
}

pub fn RequirementForm.requirement(self) -> Requirement {
  // The plan is made from the figures that were typed, for just the papers on the form.
  claim if succeeds { @shows(result) }

  // This form has no field for an issue date, so it gives no paper one.
  claim if succeeds {
    every paper in [result.paper] + result.substitutes { paper.progress is :needed }
  }

  title = required_text(@title, "Say what is required.")
  first = @papers.first() else fail Mistake { text: "Add a paper that meets it." }
  name = unicode.trim(first.name)
  Requirement {
    id: @id,
    title,
    paper: first.named(if name.is_empty() { title } else { name }),
    substitutes: @papers[1..].map(
      it => it.named(required_text(it.name, "Name each substitute, or remove it."))
    ),
  }
}

fn PaperForm.named(self, name: Str) -> Paper {
  count = @wait.count else fail Mistake { text: "Enter the wait for {name}." }
  terms = Terms {
    name,
    wait: Wait { count, unit: @wait.unit },
    cost: @cost else 0,
    lifespan: @entered_lifespan(name),
    opens: optional_day(@opens),
    note: unicode.trim(@note),
    needs: @needs,
    is_weekdays_only: @is_weekdays_only,
  }

  Paper { id: @id, terms }
}

fn PaperForm.entered_lifespan(self, name: Str) -> Lifespan? {
  :lasts(typed, unit) = @lifespan else return none
  count = typed else fail Mistake { text: "Enter the lifespan of {name}, or choose “no expiry”." }
  Lifespan { count, unit }
}

spec fn RequirementForm.shows(self, saved: Requirement) -> Bool {
  saved.id == @id
    and @papers.size == 1 + saved.substitutes.size
    and @papers[0].shows(saved.paper)
    and every at, paper in saved.substitutes { @papers[at + 1].shows(paper) }
}

spec fn PaperForm.shows(self, paper: Paper) -> Bool {
  terms = paper.terms
  paper.id == @id
    and @wait.count == terms.wait.count
    and @wait.unit == terms.wait.unit
    and (@cost else 0) == terms.cost
    and match @lifespan {
      :endless => terms.lifespan is none
      :lasts(count, unit) => terms.lifespan is some(it) and count == it.count and unit == it.unit
    }
    and is_day(@opens, terms.opens)
    and @needs == terms.needs
    and @is_weekdays_only == terms.is_weekdays_only
}
