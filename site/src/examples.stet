// Three made-up clients for a first visit: one with a plan, one whose dates conflict, and one with
// a paper that can't be had. Their dates are counted from today, so that they never look stale.
import ./caseloads { Caseload, Client, Profile }
import ./days { EnteredDay, Lifespan, LifespanCount, Wait, WaitCount }
import ./papers { Application, Cost, Issue, Paper, Progress, Terms }
import ./requirements { Requirement }

pub fn caseload(today: EnteredDay) -> Caseload {
  Caseload { clients: [engineer(today), nurse(today), pharmacist(today)] }
}

fn engineer(today: EnteredDay) -> Client {
  var client = example(1, "Amal Haddad", "Civil engineer", "the Board of Engineers")
  check = terms(
    "Police check",
    3,
    45,
    months: 3,
    note: "Go to the police station. Take your residence card.",
  )
  add(edit client, "Background check", :needed, check, substitutes: [
    terms("Fingerprint check", 6, 80, months: 6),
  ])

  letter = terms(
    "Letter from former employer",
    8,
    0,
    months: 12,
    note: "Ask them to write the years you worked there.",
  )
  add(edit client, "Work experience", :needed, letter, substitutes: [
    terms("Sworn statement of work", 2, 60, months: 12),
    terms("Interview with two engineers", 26, 300),
  ])

  add(edit client, "Degree review", applied(today - 14), terms("Credential evaluation", 20, 350))
  add(edit client, "Language", held(today - 560), terms("English test", 4, 255, months: 24))
  add(edit client, "Degree", held(today - 30), terms("Translated diploma", 2, 120))
  add(
    edit client,
    "Identity",
    :submitted(Issue { day: today - 21 }, today - 7),
    terms("Certified copy of residence card", 1, 15, months: 12),
  )
  client
}

fn nurse(today: EnteredDay) -> Client {
  var client = example(2, "Olena Kovalenko", "Nurse", "the Nursing Council")
  add(edit client, "Background check", held(today - 40), terms("Police check", 3, 45, months: 3))
  add(edit client, "Training review", applied(today - 20), terms("Credential evaluation", 16, 485))
  add(edit client, "Health", :needed, terms("Medical certificate", 1, 90, months: 3))
  add(edit client, "Language", held(today - 200), terms("English test", 4, 255, months: 24))
  client
}

fn pharmacist(today: EnteredDay) -> Client {
  var client = example(3, "Dawit Tesfay", "Pharmacist", "the Board of Pharmacy")
  add(
    edit client,
    "Degree",
    :needed,
    terms("Transcript from the university", 10, 40),
    substitutes: [
      terms("Sworn statement of studies", 3, 60),
      terms("Knowledge exam", 26, 750, months: 60),
    ],
  )
  client.bundle.requirements[0].paper.is_unobtainable = true

  add(edit client, "Background check", :needed, terms("Police check", 3, 45, months: 3))
  add(edit client, "Language", applied(today - 5), terms("English test", 6, 255, months: 24))
  client.bundle.dates.deadline = today + 150
  client
}

fn example(id: Int, name: Str, profession: Str, recipient: Str) -> Client {
  Client { id, profile: Profile { name, profession, recipient }, is_example: true }
}

fn add(
  edit client: Client,
  title: Str,
  progress: Progress,
  first: Terms,
  substitutes: List<Terms> = [],
) {
  client.bundle.requirements.push(Requirement {
    id: client.bundle.requirements.size,
    title,
    paper: Paper { id: 0, terms: first, progress },
    substitutes: List.filled_by(substitutes.size, at => Paper {
      id: at + 1,
      terms: substitutes[at],
    }),
  })
}

fn terms(
  name: Str,
  weeks: WaitCount,
  cost: Cost,
  months: LifespanCount? = none,
  note: Str = "",
) -> Terms {
  lifespan = months.map(count => Lifespan { count, unit: :months })
  Terms { name, wait: Wait { count: weeks, unit: :weeks }, cost, lifespan, note }
}

fn applied(day: EnteredDay) -> Progress { :applied(Application { day }) }

fn held(day: EnteredDay) -> Progress { :held(Issue { day }) }
