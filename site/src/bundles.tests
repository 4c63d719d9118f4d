import ./helpers { bundle_of, held, lost, needing, paper }
import ./papers { Application, Issue, Progress }

test "a bundle is met only on the days that all its papers share" {
  bundle =
    bundle_of([paper("Test", lasts: 30, progress: held(0)), paper("Diploma", progress: held(20))])
  expect [19, 20, 29, 30].map(day => bundle.is_met_on(day)) == [false, true, true, false]
}

test "a bundle is submitted on the day of its last paper" {
  early = paper("Test", progress: :submitted(Issue { day: 0 }, 5))
  late = paper("Check", progress: :submitted(Issue { day: 0 }, 9))
  expect bundle_of([early, late, early]).submitted_on() == 9
  expect bundle_of([early, paper("Diploma", progress: held(0))]).submitted_on() is none
}

test "only papers that are still needed are left to pay for" {
  var bundle = bundle_of([paper("Test", progress: held(0)), paper("Check")])
  bundle.requirements[0].paper.terms.cost = 250
  bundle.requirements[1].paper.terms.cost = 18.50
  expect bundle.total_cost() == 268.50 and bundle.left_to_pay() == 18.50
}

test "the costs are those of every paper on the board, and of no substitute" {
  awaited = paper("Check", progress: :applied(Application { day: 0 }))
  var bundle = bundle_of([lost(paper("Diploma")), awaited])
  bundle.requirements[0].paper.terms.cost = 1
  bundle.requirements[1].paper.terms.cost = 20
  bundle.requirements[0].substitutes = [paper("Exam")]
  bundle.requirements[0].substitutes[0].terms.cost = 300
  expect bundle.total_cost() == 21 and bundle.left_to_pay() == 1
}

test "only the held papers that are valid on the day are submitted" {
  var bundle = bundle_of([
    paper("On its last day", lasts: 11, progress: held(0)),
    paper("Ran out yesterday", lasts: 10, progress: held(0)),
    paper("Issued tomorrow", progress: held(11)),
    lost(paper("Lost", progress: held(0))),
    paper("Sent ahead", progress: :submitted(Issue { day: 0 }, 5)),
    paper("Needed"),
  ])
  bundle.submit_held(10)
  expect bundle.papers().map(it => it.submitted_on()) == [10, none, none, none, 5, none]
}

const three_in_a_row =
  bundle_of([paper("Translation"), needing(paper("Evaluation"), [1]), needing(paper("Exam"), [2])])

test "a loop is refused with its requirements named, whatever stage they're at" {
  var bundle = copy three_in_a_row
  bundle.requirements[1].paper.progress = each(Progress.needed, held(0))
  before = copy bundle
  var entered = copy bundle.requirements[0]
  entered.substitutes = [needing(paper("Statement"), [3])]
  expect bundle.enter(entered) fails Mistake {
    text: "That would make a loop: Requirement 1 needs Requirement 3, which needs Requirement 2, which needs Requirement 1.",
  }

  expect bundle == before
}

test "a link to a requirement that has gone isn't saved" {
  var bundle = copy three_in_a_row
  var entered = copy bundle.requirements[2]
  entered.paper.terms.needs = [1, 9]
  bundle.enter(entered)
  expect bundle.requirements[2].paper.terms.needs == [1]
}

test "deleting a requirement removes the links to it, and no others" {
  var bundle = copy three_in_a_row
  bundle.requirements[2].substitutes = [needing(paper("Interview"), [1, 2])]
  bundle.delete(1)
  expect bundle.papers().map(it => it.terms.needs) == [[], [2]]
  expect bundle.requirements[1].substitutes[0].terms.needs == [2]
}
