import ./helpers { bundle_of, day, held, needing, office_paper, on_weekdays, paper }
import ./papers { Application, Paper }

// With no box ticked, the day of the week makes no difference.
fn only_tail(one: Chained) -> Tail {
  expect one.tails.all(it => it == one.tails[0])
  one.tails[0]
}

// Each paper's name, its first day, the days that follow it, and the paper that ends its chain.
fn outline(papers: [Paper]) -> List<Text> {
  all = of(bundle_of(papers), 100) else panic("there's no loop")
  all.map(it => {
    tail = only_tail(it)
    "{it.card.paper.terms.name} {it.reach.first} +{tail.days} {papers[tail.end].terms.name}"
  })
}

test "waits add up along the slowest chain, whatever order the papers were entered in" {
  papers = [
    needing(paper("Exam", wait: 8), [2, 4]),
    needing(paper("Review", wait: 20), [3]),
    paper("Translation", wait: 4),
    paper("English", wait: 6),
  ]
  expect outline(papers)
    == ["Translation 104 +28 Exam", "Review 124 +8 Exam", "English 106 +8 Exam", "Exam 132 +0 Exam"]
}

test "of two chains that are as slow, the one whose end was entered first counts" {
  papers = [
    paper("Check", wait: 1),
    needing(paper("Permit", wait: 9), [1]),
    needing(paper("Seal"), [5]),
    needing(paper("Stamp"), [2]),
    needing(paper("Visa", wait: 9), [1]),
  ]
  expect outline(papers)[0] == "Check 101 +9 Seal"
}

test "a paper that has come holds nothing up, and one that's late is expected today" {
  review = needing(paper("Review", wait: 20), [1])
  expect outline([paper("Check", progress: held(105)), review])[1] == "Review 120 +0 Review"
  (applied, first) = each((0, 120), (95, 125))
  check = paper("Check", wait: 10, progress: :applied(Application { day: applied }))
  expect outline([check, review])[1] == "Review {first} +0 Review"
}

test "the links of a paper that's been applied for, or of a substitute, hold nothing up" {
  review = needing(paper("Review", wait: 20, progress: :applied(Application { day: 100 })), [1])
  var bundle = bundle_of([paper("Check", wait: 10), review, paper("Letter")])
  bundle.requirements[2].substitutes = [needing(paper("Statement"), [1])]
  expect of(bundle, 100)?.map(it => (it.reach.first, only_tail(it).days))
    == [(110, 0), (120, 0), (100, 0)]
}

test "a chain loses days to a weekend that it meets, going forward or back" {
  papers = [paper("Translation", wait: 12), on_weekdays(needing(office_paper("Permit", 4), [1]))]
  all = of(bundle_of(papers), day("2027-03-01")) else panic("there's no loop")
  expect all.map(it => it.reach.first) == [day("2027-03-13"), day("2027-04-12")]
  expect all[0].tails.map(it => it.days) == [28, 28, 28, 28, 28, 29, 30]
}

test "there are no chains if the links make a loop, or run off the calendar" {
  expect of(bundle_of([needing(paper("Check"), [1])]), 0) is none
  expect days.long(last_day_to_come) == "31 December 6999"
  slow = List.filled_by(260, at => needing(office_paper("Slow", 999), [at]))
  expect of(bundle_of(slow[..259]), day("2027-03-01")) is not none
  expect of(bundle_of(slow), day("2027-03-01")) is none
}
