import ./bundles { Dates }
import ./days { EnteredDay }
import ./helpers { bundle_of, day, needing, office_paper, paper, plan_of, police_check }
import ./outlooks
import ./papers { Application }
import ./verdicts

const january_8 = day("2027-01-08")
const review = paper("Review", wait: 52)

test "advice goes from the most pressing to the least" {
  late = paper("Letter", wait: 4, progress: :applied(Application { day: day("2027-01-01") }))
  bundle = bundle_of([paper("Check", wait: 2, lasts: 10), review, late], Dates { spare_days: 4 })
  lines = of(plan_of(bundle, january_8), bundle, january_8)
    .map(it => "{it.kind.label} {it.paper} {it.text}")
  expect lines == [
    "Chase Letter was due on 5 January 2027. The plan counts on it coming today.",
    "Apply for Review today, and no later.",
    "Delay Check until 22 February 2027, and no later than 27 February 2027. "
      + "Applied for today, it would last only until 19 January 2027. "
      + "It could run out while a late paper is awaited.",
  ]
}

test "of two papers to apply for today, the one that can't wait comes first" {
  bundle = bundle_of([paper("Letter", wait: 1), review])
  expect of(plan_of(bundle, january_8), bundle, january_8).map(it => it.paper)
    == ["Review", "Letter"]
}

test "a check is delayed until its three months are long enough to last through its chain" {
  bundle = bundle_of([police_check, needing(office_paper("Clearance", 13), [1])])
  january_4 = day("2027-01-04")
  expect verdicts.of(outlooks.of(bundle, january_4), january_4).detail
    .ends_with("on 31 May 2027 only.")
  expect of(plan_of(bundle, january_4), bundle, january_4).map(it => (it.kind, it.day))
    == [(:delay, day("2027-02-08")), (:apply, day("2027-03-01"))]
}

test "any plan has one piece of advice for each paper that's needed or late" (
  bundle: Bundle,
  today: EnteredDay,
) {
  plan = outlooks.of(bundle, today).plan() else return
  expect of(plan, bundle, today).size
    == bundle.papers().count(it => it.progress is :needed or it.is_late(today))
}
