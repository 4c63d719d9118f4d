import ./helpers { bundle_of, held, paper }
import ./papers { Application, Paper }

// Day 0 is 1 January 1970.
fn first_card(papers: [Paper], today: EnteredDay) -> List<Text> {
  bundle = bundle_of(papers, Dates { spare_days: 0 })
  of(bundle.requirements[0], bundle, outlooks.of(bundle, today), today).map(it => it.text)
}

test "a paper isn't late on the day that it's due" {
  awaited = paper("Check", wait: 9, progress: :applied(Application { day: 0 }))
  expect first_card([awaited], 9)[1] == "Due 10 Jan 1970"
  expect first_card([awaited], 10)[1] == "Late: was due 10 Jan 1970"
}

test "a paper hasn't run out on its last day" {
  check = paper("Check", lasts: 10, progress: held(0))
  expect first_card([check], 9) == ["Valid until 10 Jan 1970"]
  expect first_card([check], 10) == ["Ran out 10 Jan 1970", "Its dates conflict"]
}

test "a delay of one day is still a delay" {
  review = paper("Review", wait: 10)
  expect first_card([paper("Check", lasts: 11), review], 0) == ["Apply today"]
  expect first_card([paper("Check", lasts: 10), review], 0) == ["Delay until 2 Jan 1970"]
}
