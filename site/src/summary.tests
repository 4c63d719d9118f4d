import test_tabs { css }
import ./bundles { Dates }
import ./helpers { bundle_of, day, held, lost, paper, police_check, submitted }
import ./papers { Issue, Paper, Progress }
import ./visits { column, verdict, visit_with }

with test_tabs

const march_1 = day("2027-03-01")
const check = paper("Check", lasts: 10, progress: held(march_1))
const exam = paper("Exam", lasts: 20, progress: held(march_1))

test "every conflict is shown, both on the board and in print" {
  tab = visit_with(bundle_of([
    check,
    paper("Review", wait: 30),
    exam,
    paper("Letter", wait: 12),
    paper("Photo"),
  ]))
  conflicts: List<Text> = [
    "Check is valid until 10 March 2027, but Review can’t arrive before 31 March 2027 (21 days later), "
      + "and Letter can’t arrive before 13 March 2027 (3 days later).",
    "Exam is valid until 20 March 2027, but Review can’t arrive before 31 March 2027 (11 days later).",
  ]
  expect tab.texts(css(".problems p")) == conflicts
  expect tab.texts(css(".troubled h3")) == ["Review", "Letter", "Check", "Exam"]
  tab.click("Plan to print")
  expect tab.texts(css(".opening p"))[1..] == [
    "Check is good only until 10 March 2027. Review cannot come before 31 March 2027. "
      + "Letter cannot come before 13 March 2027.",
    "Exam is good only until 20 March 2027. Review cannot come before 31 March 2027.",
    "Talk to your coach before you pay for anything.",
  ]
}

test "renewing one paper mends its own conflict, and leaves the other" {
  tab = visit_with(bundle_of([check, paper("Review", wait: 30), exam]))
  expect tab.texts(css(".problems button")) == ["Plan a new Check", "Plan a new Exam"]
  tab.click("Plan a new Exam")
  tab.click("Move to Needed")
  expect tab.texts(css(".problems button")) == ["Plan a new Check"]
  expect column(tab, :held) == ["Check", "Valid until 10 Mar 2027", "Its dates conflict"]
}

test "a paper that has run out is blamed alone" {
  expired = paper("Check", lasts: 10, progress: held(march_1 - 10))
  tab = visit_with(bundle_of([paper("Review", wait: 30), expired]))
  expect tab.texts(css(".problems p")) == ["Check ran out on 28 February 2027."]
  expect tab.texts(css(".troubled h3")) == ["Check"]
}

test "every unobtainable paper is shown, each with its own substitutes" {
  var bundle = bundle_of([lost(paper("Diploma")), check, lost(paper("Letter"))])
  bundle.requirements[0].substitutes = [lost(paper("Transcript"))]
  bundle.requirements[1].substitutes = [paper("Fingerprints")]
  bundle.requirements[2].substitutes = [paper("Pay slips")]
  tab = visit_with(bundle)
  expect verdict(tab)[..2] == ["Blocked", "2 papers are unobtainable"]
  expect tab.texts(css(".problems :is(p, .offers strong, .effect)")) == [
    "Requirement 1: Diploma can’t be obtained.",
    "Every substitute that was entered is unobtainable.",
    "Requirement 3: Letter can’t be obtained.",
    "Pay slips",
    "Another paper is unobtainable too",
  ]
  tab.click("Use this: Pay slips")
  expect column(tab, :needed)
    == ["Diploma", "Unobtainable", "Pay slips", "No date until there’s a plan"]
}

test "a submitted bundle names every paper that had run out" {
  ahead = Progress.submitted(Issue { day: march_1 - 20 }, march_1 - 15)
  last = paper("Review", progress: :submitted(Issue { day: march_1 }, march_1))
  tab = visit_with(bundle_of([
    Paper { ..check, progress: ahead },
    last,
    Paper { ..exam, progress: ahead },
  ]))
  expect verdict(tab)
    == ["Incomplete", "Submitted on 1 March 2027", "Not valid on that day: Check, Exam."]
}

test "a bundle that went after its deadline is stamped Late, unless it was incomplete too" {
  (issued, stamp, detail) = each(
    ("2026-12-01", "Late", "Every paper was valid on that day."),
    ("2026-11-25", "Incomplete", "Not valid on that day: Police check."),
  )
  papers = [
    Paper { ..police_check, progress: submitted(issued, on: "2027-02-01") },
    paper("Diploma", progress: submitted("2027-02-10", on: "2027-02-25")),
  ]
  tab = visit_with(bundle_of(papers, Dates { deadline: day("2027-02-24") }))
  expect verdict(tab) == [stamp, "Submitted on 25 February 2027, after the deadline", detail]
}

// The review comes on 10 April, so a check that lasts ten days has to be issued by then, and no
// sooner than the 1st.
test "the advice counts from the day that each paper can first be applied for" {
  var papers = [
    paper("Review", wait: 40),
    paper("Letter", wait: 5),
    paper("Check", wait: 2, lasts: 10),
  ]
  papers[1].terms.opens = day("2027-03-05")
  papers[2].terms.opens = day("2027-03-10")
  tab = visit_with(bundle_of(papers, Dates { spare_days: 0 }))
  expect tab.texts(css(".advice .verb")) == ["Apply for", "Apply for", "Delay"]
  expect tab.texts(css(".advice p")) == [
    "Review today, and no later.",
    "Letter on 5 March 2027, and no later than 5 April 2027.",
    "Check until 30 March 2027, and no later than 8 April 2027. "
      + "Applied for on 10 March 2027, it would last only until 21 March 2027.",
  ]
}
