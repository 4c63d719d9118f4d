import time
import ./bundles { Bundle, Dates }
import ./requirements { Requirement }
import ./days { EnteredDay, Lifespan, LifespanCount, Wait, WaitCount }
import ./papers { Issue, Paper, Progress, Terms }

pub fn day(date: Str) -> EnteredDay {
  (time.Date.parse(date) else panic("a test's date should be a real one")).day_number()
}

// The wait and the lifespan are in days, so that a test's answers can be worked out by hand.
pub fn paper(
  name: Str,
  wait: WaitCount = 0,
  lasts: LifespanCount? = none,
  progress: Progress = :needed,
) -> Paper {
  lifespan = lasts.map(count => Lifespan { count, unit: :days })
  Paper {
    id: 0,
    terms: Terms { name, wait: Wait { count: wait, unit: :days }, lifespan },
    progress,
  }
}

// The same in weeks and months, as an office would give them.
pub fn office_paper(
  name: Str,
  weeks: WaitCount,
  months: LifespanCount? = none,
  progress: Progress = :needed,
) -> Paper {
  lifespan = months.map(count => Lifespan { count, unit: :months })
  Paper {
    id: 0,
    terms: Terms { name, wait: Wait { count: weeks, unit: :weeks }, lifespan },
    progress,
  }
}

pub fn held(issued: EnteredDay) -> Progress { :held(Issue { day: issued }) }

pub fn lost(one: Paper) -> Paper { Paper { ..one, is_unobtainable: true } }

// Each paper meets a requirement of its own, and both are numbered from 1.
pub fn bundle_of(papers: [Paper], dates: Dates = Dates {}) -> Bundle {
  var bundle = Bundle { dates }
  for at, each_paper in papers {
    id = at + 1
    bundle.requirements.push(Requirement {
      id,
      title: "Requirement {id}",
      paper: Paper { ..each_paper, id },
    })
  }

  bundle
}
