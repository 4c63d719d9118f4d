import ./bundles { Dates }
import ./days { EnteredDay }
import ./helpers {
  bundle_of, day, held, needing, office_paper, on_weekdays, paper, plan_of, police_check,
}
import ./outlooks
import ./papers { Paper }

const january_4 = day("2027-01-04")

fn named(papers: [Paper], dates: Dates = Dates {}, today: EnteredDay = january_4) -> List<Text> {
  :no_window(_, lapsed) = outlooks.of(bundle_of(papers, dates), today) else panic("it has a window")
  lapsed.map(
    it => "{it.card.paper.terms.name} before {it.cards().get(1)?.paper.terms.name else "sending"}"
  )
}

fn after(id: Int, name: Str, days: Int) -> Paper { needing(paper(name, wait: days), [id]) }

test "a paper has to last through its chain to the very day" {
  check = paper("Check", lasts: 30)
  expect plan_of(bundle_of([check, after(1, "Visa", 20), after(2, "Permit", 9)]), 0).day == 29
  expect named([check, after(1, "Visa", 20), after(2, "Permit", 10)]) == ["Check before Permit"]
}

// Three months have 92 days from 1 March, and from no earlier day of that year.
test "the date is put off until the months are long enough, if the other dates allow" {
  papers: List<Paper> = [police_check, after(1, "Clearance", 91)]
  (may_30, may_31) = (day("2027-05-30"), day("2027-05-31"))
  expect plan_of(bundle_of(papers), january_4).day == may_31
  expect plan_of(bundle_of(papers, Dates { deadline: may_31 }), january_4).day == may_31
  expect named(papers, Dates { deadline: may_30 }) == ["Police check before Clearance"]
  expect named(papers, Dates { chosen_day: may_30 }) == ["Police check before Clearance"]
  expect named(papers + [paper("Test", lasts: 31, progress: held(may_30 - 30))])
    == ["Police check before Clearance"]
}

// Twelve months have 366 days from 1 March 2027, since they then take in 29 February.
test "a date is looked for up to 365 days past the first on which everything could have come" {
  papers = [office_paper("Test", 0, months: 12), after(1, "Review", 365)]
  march_1 = day("2027-03-01")
  expect plan_of(bundle_of(papers), march_1 - 365).day == day("2028-02-29")
  expect named(papers, today: march_1 - 366) == ["Test before Review"]
  chosen = Dates { chosen_day: day("2028-02-29") }
  expect plan_of(bundle_of(papers, chosen), march_1 - 999).day == day("2028-02-29")
}

test "a paper that could last until a later day isn't blamed beside one that never could" {
  papers = [police_check, after(1, "Clearance", 91), paper("Photo", lasts: 5), after(3, "Card", 5)]
  expect named(papers) == ["Photo before Card"]
}

// From 26 April, the medical can last until any day but 30 April to 30 May, and the photo until any
// day from 30 April.
test "papers that can each last until some day, but never the same one, are all named" {
  papers = [
    paper("Review", wait: 112),
    office_paper("Medical", 0, months: 1),
    after(2, "Permit", 30),
    office_paper("Photo", 0, months: 2),
    after(4, "Card", 60),
  ]
  expect plan_of(bundle_of(papers), january_4).day == day("2027-05-31")
  expect named(papers, Dates { deadline: day("2027-05-30") })
    == ["Medical before Permit", "Photo before Card"]
}

test "a paper that can't last is named though there's another conflict too" {
  papers = [police_check, after(1, "Clearance", 140)]
  expect named(papers, Dates { deadline: january_4 + 9 }) == ["Police check before Clearance"]
}

const saturday = day("2027-02-06")

test "a ticked paper that can't last through a weekend puts the date off, or is named alone" {
  photo = on_weekdays(paper("Photo", lasts: 2))
  sunday = saturday + 1
  expect plan_of(bundle_of([photo], Dates { chosen_day: saturday }), january_4).day == saturday
  expect named([photo], Dates { chosen_day: sunday }) == ["Photo before sending"]

  papers = [photo, paper("Review", wait: sunday - january_4)]
  expect plan_of(bundle_of(papers), january_4).day == sunday + 1
  expect named(papers, Dates { deadline: sunday }) == ["Photo before sending"]
}

// For a Saturday, the permit has to be applied for eight days before, and for a Sunday nine.
test "the chain that's named is the slowest once weekends are counted" {
  papers = [paper("Check", lasts: 9), after(1, "Visa", 8), on_weekdays(after(1, "Permit", 7))]
  expect plan_of(bundle_of(papers, Dates { chosen_day: saturday }), january_4).day == saturday
  expect named(papers, Dates { chosen_day: saturday + 1 }) == ["Check before Permit"]
}

// The check lasts until the Saturday, on which its chains tie, and the photo until the Sunday.
test "the chain that's named is one that the paper can't last through" {
  papers = [
    paper("Check", lasts: 9),
    after(1, "Visa", 8),
    on_weekdays(after(1, "Permit", 7)),
    on_weekdays(paper("Photo", wait: 6, lasts: 1)),
    paper("Review", wait: saturday - january_4),
  ]
  expect plan_of(bundle_of(papers), january_4).day == saturday + 2
  expect named(papers, Dates { deadline: saturday + 1 })
    == ["Check before Permit", "Photo before sending"]
}
