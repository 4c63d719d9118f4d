import ./helpers { bundle_of, held, lost, paper }
import ./papers { Application, Issue }

test "a bundle is met only on the days that all its papers share" {
  bundle =
    bundle_of([paper("Test", lasts: 30, progress: held(0)), paper("Diploma", progress: held(20))])
  expect [19, 20, 29, 30].map(day => bundle.is_met_on(day)) == [false, true, true, false]
}

test "a bundle is submitted on the day of its last paper" {
  early = paper("Test", progress: :submitted(Issue { day: 0 }, 5))
  late = paper("Check", progress: :submitted(Issue { day: 0 }, 9))
  expect bundle_of([early, late, early]).submitted_on() == 9
  expect bundle_of([early, paper("Diploma", progress: held(0))]).submitted_on() is none
}

test "only papers that are still needed are left to pay for" {
  var bundle = bundle_of([paper("Test", progress: held(0)), paper("Check")])
  bundle.requirements[0].paper.terms.cost = 250
  bundle.requirements[1].paper.terms.cost = 18.50
  expect bundle.total_cost() == 268.50 and bundle.left_to_pay() == 18.50
}

test "the costs are those of every paper on the board, and of no substitute" {
  awaited = paper("Check", progress: :applied(Application { day: 0 }))
  var bundle = bundle_of([lost(paper("Diploma")), awaited])
  bundle.requirements[0].paper.terms.cost = 1
  bundle.requirements[1].paper.terms.cost = 20
  bundle.requirements[0].substitutes = [paper("Exam")]
  bundle.requirements[0].substitutes[0].terms.cost = 300
  expect bundle.total_cost() == 21 and bundle.left_to_pay() == 1
}

test "only the held papers that are valid on the day are submitted" {
  var bundle = bundle_of([
    paper("On its last day", lasts: 11, progress: held(0)),
    paper("Ran out yesterday", lasts: 10, progress: held(0)),
    paper("Issued tomorrow", progress: held(11)),
    lost(paper("Lost", progress: held(0))),
    paper("Sent ahead", progress: :submitted(Issue { day: 0 }, 5)),
    paper("Needed"),
  ])
  bundle.submit_held(10)
  expect bundle.papers().map(it => it.submitted_on()) == [10, none, none, none, 5, none]
}
