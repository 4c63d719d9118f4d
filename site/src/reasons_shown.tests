// The reason that the board and the sheet give for a paper that would run out, and the buttons that
// come with it. Today is Monday 1 March 2027.
import test_tabs { BrowserTab, css }
import ./bundles { Dates }
import ./days { LifespanCount }
import ./helpers { day, held, needing, on_weekdays, paper, titled_bundle, translation }
import ./papers { Paper }
import ./visits { verdict, visit_with }

with test_tabs

// The board's sentences and buttons, and then the sheet's first reason.
fn reasons(tab: BrowserTab) -> List<Text> {
  on_board = tab.texts(css(".problems :is(p, button)"))
  tab.click("Plan to print")
  on_board + tab.texts(css(".opening p"))[1..2]
}

test "a paper that can't last from Friday to the chosen Sunday is named alone" {
  photo = on_weekdays(paper("Photo", lasts: 2))
  tab = visit_with(titled_bundle([photo, translation], Dates { chosen_day: day("2027-04-04") }))
  expect verdict(tab)[0] == "No window" and tab.texts(css(".blamed .name")) == ["Photo"]
  expect tab.texts(css(".problems p")) == [
    "Photo would run out before the bundle could be submitted. It can’t be applied for at weekends.",
  ]
  tab.click("Plan to print")
  expect tab.texts(css(".opening p"))[1]
    == "Photo would be too old before you could send it. You cannot apply on Saturday or Sunday."
}

fn medical_and_permit(lasts: LifespanCount) -> List<Paper> {
  [paper("Medical", wait: 7, lasts: lasts), on_weekdays(needing(paper("Permit", wait: 28), [1]))]
}

// For Sunday 6 June, the medical has to come by 7 May, and the permit then comes on 4 June.
test "a paper that outlasts its chain, and misses only the chosen date, is said to miss that" {
  dates = Dates { chosen_day: day("2027-06-06") }
  tab = visit_with(titled_bundle(medical_and_permit(each(30, 29)), dates))
  expect verdict(tab)[0] == "No window" and tab.texts(css(".troubled h3")) == ["Medical", "Permit"]
  expect reasons(tab) == [
    "Medical must come in time for Permit, and would run out before a submission on 6 June 2027.",
    "Change the dates",
    "You need Medical early, for Permit. It would be too old on 6 June 2027.",
  ]
}

test "a paper in the middle of such a chain is neither named nor marked" {
  papers = [
    paper("Medical", wait: 7, lasts: 30),
    needing(paper("Visa", wait: 14), [1]),
    on_weekdays(needing(paper("Permit", wait: 14), [2])),
  ]
  tab = visit_with(titled_bundle(papers, Dates { chosen_day: day("2027-06-06") }))
  expect tab.texts(css(".troubled h3")) == ["Medical", "Permit"]
  expect reasons(tab)[..2] == [
    "Medical must come in time for Permit, and would run out before a submission on 6 June 2027.",
    "Change the dates",
  ]
}

test "one that doesn't outlast its chain is still said to run out first" {
  tab = visit_with(titled_bundle(medical_and_permit(28), Dates { chosen_day: day("2027-06-06") }))
  expect reasons(tab) == [
    "Medical would run out before Permit could come.",
    "Medical would be too old before Permit could come.",
  ]
}

test "such a conflict gives the deadline's date too, and a day later there's a plan" {
  papers = medical_and_permit(30) + [paper("Evaluation", wait: 146)]
  (bundle, field, missed, next) = each(
    (
      titled_bundle(papers[..2], Dates { chosen_day: day("2027-06-06") }),
      "Submission date",
      "6 June",
      "2027-06-07",
    ),
    (
      titled_bundle(papers, Dates { deadline: day("2027-07-25") }),
      "Deadline",
      "25 July",
      "2027-07-26",
    ),
  )
  tab = visit_with(bundle)
  expect tab.texts(css(".problems p")) == [
    "Medical must come in time for Permit, and would run out before a submission on {missed} 2027.",
  ]
  tab.click("Change the dates")
  tab.type(field, next)
  tab.click("Save")
  expect verdict(tab)[1] == "Aim to submit on {days.long(day(next))}"
}

// The test is valid until Sunday 25 July, which is the day that the evaluation comes.
test "with no date of the coach's own, there's none to offer to change" {
  english = paper("English test", lasts: 147, progress: held(day("2027-03-01")))
  tab = visit_with(
    titled_bundle(medical_and_permit(30) + [paper("Evaluation", wait: 146), english])
  )
  expect reasons(tab) == [
    "Medical must come in time for Permit, and would run out before a submission on 25 July 2027.",
    "You need Medical early, for Permit. It would be too old on 25 July 2027.",
  ]
}

test "each paper that's named can be replaced, if it has a substitute" {
  var bundle =
    titled_bundle(medical_and_permit(each(28, 30)), Dates { chosen_day: day("2027-06-06") })
  for edit card in bundle.requirements { card.substitutes = [paper("Statement")] }
  buttons = visit_with(bundle).texts(css(".problems button"))
  expect buttons.filter(it => it != "Change the dates") == ["Replace Medical", "Replace Permit"]
}
