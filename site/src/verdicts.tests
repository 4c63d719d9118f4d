import ./bundles { Dates }
import ./days { EnteredDay }
import ./helpers {
  bundle_of, conflicts_of, day, held, needing, office_paper, paper, plan_of, police_check,
}
import ./papers { Application, Issue }

const january_8 = day("2027-01-08")
const review = paper("Review", wait: 52)
const lasts_january = paper("Test", lasts: 31, progress: held(day("2027-01-01")))

fn explained(papers: [Paper], dates: Dates = Dates {}) -> List<Text> {
  bundle = bundle_of(papers, dates)
  conflicts_of(bundle, january_8).map(it => explain(it, bundle))
}

fn detail(papers: [Paper]) -> Text {
  of(outlooks.of(bundle_of(papers), january_8), january_8).detail
}

test "a conflict names each paper, its date and the size of the gap" {
  letter = paper("Letter", wait: 24, progress: :applied(Application { day: january_8 }))
  expect explained([review, lasts_january, letter]) == [
    "Test is valid until 31 January 2027, but Review can’t arrive before 1 March 2027 (29 days later), "
      + "and Letter isn’t due until 1 February 2027 (1 day later).",
  ]
}

test "what a paper needs comes right after that paper, and leaves out what's in hand" {
  papers = [
    lasts_january,
    needing(paper("Exam", wait: 20), [1, 3, 4]),
    paper("Photo", wait: 4),
    paper("Form", wait: 1),
    review,
    needing(paper("Permit", wait: 30), [4]),
  ]
  expect explained(papers) == [
    "Test is valid until 31 January 2027, but Exam can’t arrive before 1 February 2027 (1 day later). "
      + "It needs Photo first. It needs Form first. "
      + "And Review can’t arrive before 1 March 2027 (29 days later), "
      + "and Permit can’t arrive before 8 February 2027 (8 days later). It needs Form first.",
  ]
}

test "a conflict with the coach's dates says which date it is" {
  expect explained([review], Dates { deadline: day("2027-02-27") }) == [
    "The deadline is 27 February 2027, but Review can’t arrive before 1 March 2027 (2 days later).",
  ]
  expect explained([lasts_january], Dates { chosen_day: day("2027-02-01") }) == [
    "Test is valid until 31 January 2027, but the chosen submission date is 1 February 2027 (1 day later).",
  ]
}

test "what has passed is named alone" {
  expired = paper("Check", lasts: 7, progress: held(day("2027-01-01")))
  expect explained([review, expired], Dates { chosen_day: january_8 - 3, deadline: january_8 - 2 })
    == [
      "Check ran out on 7 January 2027.",
      "The chosen submission date, 5 January 2027, has passed.",
      "The deadline, 6 January 2027, has passed.",
    ]
}

test "a window may be many days, one day or endless" {
  expect detail([lasts_january])
    == "Every requirement is met from 8 January 2027 to 31 January 2027, which is 24 days."
  expect detail([lasts_january, paper("Letter", wait: 23)]).ends_with("on 31 January 2027 only.")
  expect detail([review]).ends_with("from 1 March 2027 onward.")
}

test "a submitted bundle names the papers that had run out by then" {
  ahead = paper("Test", lasts: 5, progress: :submitted(Issue { day: 0 }, 1))
  last = paper("Review", progress: :submitted(Issue { day: 0 }, 5))
  expect detail([ahead, last]) == "Not valid on that day: Test."
}

test "advice goes from the most pressing to the least" {
  late = paper("Letter", wait: 4, progress: :applied(Application { day: day("2027-01-01") }))
  bundle = bundle_of([paper("Check", wait: 2, lasts: 10), review, late], Dates { spare_days: 4 })
  lines = advice(plan_of(bundle, january_8), bundle, january_8)
    .map(it => "{it.kind.label} {it.paper} {it.text}")
  expect lines == [
    "Chase Letter was due on 5 January 2027. The plan counts on it coming today.",
    "Apply for Review today, and no later.",
    "Delay Check until 22 February 2027, and no later than 27 February 2027. "
      + "Applied for today, it would last only until 19 January 2027. "
      + "It could run out while a late paper is awaited.",
  ]
}

test "a bundle that missed its deadline isn't stamped as if all were well" {
  sent = paper("Test", progress: :submitted(Issue { day: 0 }, january_8))
  verdict =
    of(outlooks.of(bundle_of([sent], Dates { deadline: january_8 - 1 }), january_8), january_8)
  expect verdict.stamp == "Late"
    and verdict.headline == "Submitted on 8 January 2027, after the deadline"
}

test "of two papers to apply for today, the one that can't wait comes first" {
  bundle = bundle_of([paper("Letter", wait: 1), review])
  expect advice(plan_of(bundle, january_8), bundle, january_8).map(it => it.paper)
    == ["Review", "Letter"]
}

test "a check is delayed until its three months are long enough to last through its chain" {
  bundle = bundle_of([police_check, needing(office_paper("Clearance", 13), [1])])
  january_4 = day("2027-01-04")
  expect of(outlooks.of(bundle, january_4), january_4).detail.ends_with("on 31 May 2027 only.")
  expect advice(plan_of(bundle, january_4), bundle, january_4).map(it => (it.kind, it.day))
    == [(:delay, day("2027-02-08")), (:apply, day("2027-03-01"))]
}

test "any plan has one piece of advice for each paper that's needed or late" (
  bundle: Bundle,
  today: EnteredDay,
) {
  plan = outlooks.of(bundle, today).plan() else return
  expect advice(plan, bundle, today).size
    == bundle.papers().count(it => it.progress is :needed or it.is_late(today))
}
