import ./bundles { Dates }
import ./helpers { bundle_of, conflicts_of, day, held, needing, paper }
import ./papers { Application }

const january_8 = day("2027-01-08")
const review = paper("Review", wait: 52)
const lasts_january = paper("Test", lasts: 31, progress: held(day("2027-01-01")))

fn explained(papers: [Paper], dates: Dates = Dates {}) -> List<Text> {
  bundle = bundle_of(papers, dates)
  conflicts_of(bundle, january_8).map(it => of_conflict(it, bundle))
}

test "a conflict names each paper, its date and the size of the gap" {
  letter = paper("Letter", wait: 24, progress: :applied(Application { day: january_8 }))
  expect explained([review, lasts_january, letter]) == [
    "Test is valid until 31 January 2027, but Review can’t arrive before 1 March 2027 (29 days later), "
      + "and Letter isn’t due until 1 February 2027 (1 day later).",
  ]
}

test "what a paper needs comes right after that paper, and leaves out what's in hand" {
  papers = [
    lasts_january,
    needing(paper("Exam", wait: 20), [1, 3, 4]),
    paper("Photo", wait: 4),
    paper("Form", wait: 1),
    review,
    needing(paper("Permit", wait: 30), [4]),
  ]
  expect explained(papers) == [
    "Test is valid until 31 January 2027, but Exam can’t arrive before 1 February 2027 (1 day later). "
      + "It needs Photo first. It needs Form first. "
      + "And Review can’t arrive before 1 March 2027 (29 days later), "
      + "and Permit can’t arrive before 8 February 2027 (8 days later). It needs Form first.",
  ]
}

test "a conflict with the coach's dates says which date it is" {
  expect explained([review], Dates { deadline: day("2027-02-27") }) == [
    "The deadline is 27 February 2027, but Review can’t arrive before 1 March 2027 (2 days later).",
  ]
  expect explained([lasts_january], Dates { chosen_day: day("2027-02-01") }) == [
    "Test is valid until 31 January 2027, but the chosen submission date is 1 February 2027 (1 day later).",
  ]
}

test "what has passed is named alone" {
  expired = paper("Check", lasts: 7, progress: held(day("2027-01-01")))
  expect explained([review, expired], Dates { chosen_day: january_8 - 3, deadline: january_8 - 2 })
    == [
      "Check ran out on 7 January 2027.",
      "The chosen submission date, 5 January 2027, has passed.",
      "The deadline, 6 January 2027, has passed.",
    ]
}
