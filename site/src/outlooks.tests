import ./bundles { Dates }
import ./helpers { bundle_of, held, needing, paper }
import ./papers { Application, Issue }

const lasts_to_day_29 = paper("Test", lasts: 30, progress: held(0))

test "a bundle with nothing in it isn't ready" { expect of(bundle_of([]), 10) == :empty }

test "a bundle is judged on its submission date, and not on today" {
  expect of(bundle_of([lasts_to_day_29], Dates { chosen_day: 29 }), 10) is :ready(_)
  expect of(bundle_of([lasts_to_day_29], Dates { chosen_day: 30 }), 10) is :no_window([_], [])
}

test "a paper that should have come by now doesn't make a bundle ready" {
  awaited = paper("Check", progress: :applied(Application { day: 0 }))
  expect of(bundle_of([lasts_to_day_29, awaited]), 10) is :planned(_)
}

test "there's no plan while a paper is unobtainable" {
  lost = Paper { ..paper("Diploma"), is_unobtainable: true }
  expect of(bundle_of([lasts_to_day_29, lost]), 10) is :blocked([_])
}

test "a paper that was sent ahead still has to be valid when the last one goes" {
  ahead = Paper { ..lasts_to_day_29, progress: :submitted(Issue { day: 0 }, 5) }
  expect of(bundle_of([ahead, paper("Review", wait: 40)]), 10) is :no_window([_], [])

  last = paper("Review", progress: :submitted(Issue { day: 0 }, 30))
  expect of(bundle_of([ahead, last]), 99) is :submitted(30, [_], false)
  expect of(bundle_of([ahead]), 99) == :submitted(5, [], false)
  expect of(bundle_of([ahead], Dates { deadline: 5 }), 99) == :submitted(5, [], false)
  expect of(bundle_of([ahead], Dates { deadline: 4 }), 99) == :submitted(5, [], true)
}

test "a loop, which only damaged storage can have, gets no plan" {
  expect of(bundle_of([needing(paper("Check"), [2]), needing(paper("Review"), [1])]), 0) == :tangled
}

test "any bundle has an outlook" (bundle: Bundle, today: EnteredDay) {
  expect (of(bundle, today) is :empty) == bundle.requirements.is_empty()
}
