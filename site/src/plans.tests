import ./days { Lifespan }
import ./helpers { bundle_of, day, held, needing, paper, plan_of }

const review = paper("Review", wait: 120)
const check = paper("Check", wait: 20, lasts: 60)

test "a short-lived paper is put off until it will outlast the slowest one" {
  plan = plan_of(bundle_of([review, check], Dates { spare_days: 10 }), 0)
  expect plan.day == 120 and plan.window == Period { first: 120, last: 130 }
  expect plan.timings[0].apply == DaysToApply { soonest: 0, best: 0, latest: 0 }
  expect plan.timings[1].apply == DaysToApply { soonest: 0, best: 51, latest: 100 }
  expect plan.timings.map(timing => timing.is_delayed()) == [false, true]
}

test "a paper that can't cover the spare days comes on the day itself" {
  plan = plan_of(bundle_of([review, check], Dates { spare_days: 365 }), 0)
  expect plan.timings[1].valid == Period { first: 120, last: 179 }
}

test "a held paper or the deadline closes the window" {
  exam = paper("Test", lasts: 125, progress: held(0))
  expect plan_of(bundle_of([review, check, exam]), 0).window.last == 124
  expect plan_of(bundle_of([review, check, exam], Dates { deadline: 122 }), 0).window.last == 122
  expect plan_of(bundle_of([review]), 0).window.last is none
}

test "a chosen date is planned for, however far off it is" {
  plan = plan_of(bundle_of([review, check], Dates { chosen_day: 84_005, spare_days: 0 }), 0)
  expect plan.day == 84_005 and plan.window == Period { first: 83_946, last: 84_005 }
}

test "a window never opens in the past" {
  expect plan_of(bundle_of([paper("Diploma", progress: held(0))]), 50).window.first == 50
}

// A month from 28, 29, 30 or 31 January ends on 27 February, which is a day short here.
test "the days to spare are left across the end of a short month" {
  var monthly = paper("Check", wait: 10)
  monthly.terms.lifespan = Lifespan { count: 1, unit: :months }
  dates = Dates { chosen_day: day("2027-02-20"), spare_days: 8 }
  plan = plan_of(bundle_of([monthly], dates), day("2027-01-08"))
  expect plan.timings[0].apply?.best == day("2027-01-22")
  expect plan.timings[0].apply?.latest == day("2027-02-10")
  expect plan.window.last == day("2027-02-28")
}

// Applied for on day 0, the medical comes on day 20 and lasts until day 49.
test "an application isn't put off to cover days that are after the deadline" {
  papers = [paper("Review", wait: 40), paper("Medical", wait: 20, lasts: 30)]
  (deadline, best) = each((40, 0), (49, 0), (50, 1), (68, 19), (69, 20), (200, 20))
  plan = plan_of(bundle_of(papers, Dates { deadline }), 0)
  expect plan.timings[1].apply == DaysToApply { soonest: 0, best, latest: 20 }
}

test "a paper waits for the planned arrival of one that's delayed, which isn't a delay of its own" {
  bundle =
    bundle_of([needing(paper("Permit", wait: 30), [3]), review, check], Dates { spare_days: 10 })
  timings = plan_of(bundle, 0).timings
  expect timings.map(it => it.paper.terms.name) == ["Review", "Check", "Permit"]
  expect timings[1].apply == DaysToApply { soonest: 0, best: 51, latest: 70 }
  expect timings[2].apply == DaysToApply { soonest: 71, best: 71, latest: 90 }
  expect timings.map(it => it.is_delayed()) == [false, true, false]
}

test "of two papers that are alike, only the one that's needed by another has to come early" {
  var bundle = bundle_of([check, check, needing(paper("Permit", wait: 50), [2])])
  bundle.requirements[1].paper.id = 1
  expect plan_of(bundle, 0).timings.map(it => it.apply?.latest) == [50, 0, 20]
}
