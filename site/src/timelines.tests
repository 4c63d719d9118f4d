import ./bundles { Dates }
import ./helpers { as_saved, bundle_of, held, needing, office_paper, paper }

fn timeline_of(papers: [Paper], dates: Dates = Dates {}) -> Timeline {
  bundle = bundle_of(papers, dates)
  of(bundle, outlooks.of(bundle, 0), 0)
}

test "any bundle's timeline stays in its frame" (generated: Bundle, today: EnteredDay) {
  expect_in_frame(generated, today)
  expect_in_frame(as_saved(generated), today)
}

test "so does that of the longest chain that the calendar has room for" {
  bundle = bundle_of(List.filled_by(263, at => needing(office_paper("Slow", 999), [at])))
  expect outlooks.of(bundle, -1990).plan()?.day == chains.last_day_to_come
  expect_in_frame(bundle, -1990)
}

fn expect_in_frame(bundle: Bundle, today: EnteredDay) {
  timeline = of(bundle, outlooks.of(bundle, today), today)
  expect timeline.rows.size == bundle.requirements.size
  expect 1 <= timeline.months().size <= 8
  for bar in timeline.rows.flat_map(row => row.bars) {
    expect 0.0 <= timeline.width(bar.days) <= 100.001 - timeline.position(bar.days.first)
  }
}

test "a chosen date is marked on its day, with a window or without" {
  check = paper("Check", lasts: each(10, 90), progress: held(0))
  expect timeline_of([check], Dates { chosen_day: 40 }).marks
    == [Mark { label: "Today", day: 0 }, Mark { label: "Submit", day: 40 }]
}

test "the gap runs from the first paper that runs out to the last that comes" {
  papers = [
    paper("Test", lasts: 20, progress: held(0)),
    paper("Check", lasts: 10, progress: held(0)),
    paper("Letter", wait: 25),
    paper("Review", wait: 30),
  ]
  expect timeline_of(papers).gap == Period { first: 10, last: 29 }
}
