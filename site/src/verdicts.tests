import ./bundles { Dates }
import ./helpers { bundle_of, day, held, paper }
import ./papers { Issue }

const january_8 = day("2027-01-08")
const review = paper("Review", wait: 52)
const lasts_january = paper("Test", lasts: 31, progress: held(day("2027-01-01")))

fn detail(papers: [Paper]) -> Text {
  of(outlooks.of(bundle_of(papers), january_8), january_8).detail
}

test "a window may be many days, one day or endless" {
  expect detail([lasts_january])
    == "Every requirement is met from 8 January 2027 to 31 January 2027, which is 24 days."
  expect detail([lasts_january, paper("Letter", wait: 23)]).ends_with("on 31 January 2027 only.")
  expect detail([review]).ends_with("from 1 March 2027 onward.")
}

test "a submitted bundle names the papers that had run out by then" {
  ahead = paper("Test", lasts: 5, progress: :submitted(Issue { day: 0 }, 1))
  last = paper("Review", progress: :submitted(Issue { day: 0 }, 5))
  expect detail([ahead, last]) == "Not valid on that day: Test."
}

test "a bundle that missed its deadline isn't stamped as if all were well" {
  sent = paper("Test", progress: :submitted(Issue { day: 0 }, january_8))
  verdict =
    of(outlooks.of(bundle_of([sent], Dates { deadline: january_8 - 1 }), january_8), january_8)
  expect verdict.stamp == "Late"
    and verdict.headline == "Submitted on 8 January 2027, after the deadline"
}
