// What the page says of a paper that's applied for on weekdays only. Today is Monday 1 March 2027.
import test_tabs { BrowserTab, css, wait }
import ./bundles { Dates }
import ./days { LifespanCount, Wait, WaitCount }
import ./helpers {
  day, held, needing, office_paper, on_weekdays, paper, titled_bundle, translation,
}
import ./paper_fields { first_paper, substitute }
import ./papers { Application, Paper }
import ./visits {
  advice, bars, choose_file, choose_from_menu, column, set_dates, start_copying, verdict,
  visit_with,
}

with test_tabs

const evaluation = office_paper("Evaluation", 20)
const not_at_weekends = "You cannot apply on Saturday or Sunday."

fn for_three_months(name: Str, days: WaitCount) -> Paper {
  var made = office_paper(name, 0, months: 3)
  made.terms.wait = Wait { count: days, unit: :days }
  made
}

fn visit_with_fingerprints(days: WaitCount) -> BrowserTab {
  tab = visit_with(titled_bundle([for_three_months("Fingerprints", days), evaluation]))
  click_box(tab, "Fingerprints")
  tab
}

fn click_box(tab: BrowserTab, name: Str) {
  choose_from_menu(tab, name, "Edit…")
  tab.click("Apply on weekdays only")
  tab.click("Save")
}

// The lines of the sheet's steps, before the one for sending.
fn steps(tab: BrowserTab) -> List<Text> {
  tab.click("Plan to print")
  lines = tab.texts(css(".step:not(.step-send) :is(p, h4)"))
  tab.click("Board")
  lines
}

test "a delay that would end on a Sunday ends on the Monday" {
  tab = visit_with_fingerprints(10)
  expect verdict(tab)[2].contains("from 19 July 2027 to 19 August 2027")
  expect advice(tab)[1]
    .starts_with("Delay Fingerprints until 10 May 2027, and no later than 9 July 2027.")
  expect column(tab, :needed)[..2] == ["Fingerprints", "Delay until 10 May 2027"]
  expect bars(tab, "Fingerprints") == [
    "Hold off from 1 Mar 2027 to 9 May 2027",
    "Waiting from 10 May 2027 to 19 May 2027",
    "Should be valid from 20 May 2027 to 19 Aug 2027",
  ]
  expect steps(tab) == [
    "Monday 1 March 2027",
    "Apply for: Evaluation",
    "If you miss this day, tell your coach.",
    "Monday 10 May 2027",
    "Apply for: Fingerprints",
    "Do not apply before this day. The paper could get too old.",
    not_at_weekends,
    "The last day to apply is 9 July 2027.",
    "Thursday 20 May 2027",
    "You should get: Fingerprints",
    "Monday 19 July 2027",
    "You should get: Evaluation",
  ]

  click_box(tab, "Fingerprints")
  expect verdict(tab)[2].contains("from 19 July 2027 to 18 August 2027")
  expect column(tab, :needed)[1] == "Delay until 9 May 2027"
  expect not steps(tab).has(not_at_weekends)
}

test "a last day that would be a Saturday is the Friday before" {
  tab = visit_with_fingerprints(2)
  expect advice(tab)[1]
    .starts_with("Delay Fingerprints until 17 May 2027, and no later than 16 July 2027.")
  expect steps(tab).has("The last day to apply is 16 July 2027.")
  click_box(tab, "Fingerprints")
  expect steps(tab).has("The last day to apply is 17 July 2027.")
}

test "waiting only for Monday isn't a delay" {
  var english = on_weekdays(office_paper("English test", 6, months: 24))
  english.terms.opens = day("2027-04-10")
  tab = visit_with(titled_bundle([english, evaluation]))
  expect advice(tab)[1] == "Apply for English test on 12 April 2027, and no later than 7 June 2027."
  expect column(tab, :needed)[1] == "Apply on 12 Apr 2027"
  expect bars(tab, "English test") == [
    "Waiting from 12 Apr 2027 to 23 May 2027",
    "Should be valid from 24 May 2027 to 23 May 2029",
  ]
  expect not steps(tab).any(line => line.starts_with("Do not apply"))
}

test "on a Saturday the plan says Monday, and the move form still accepts today" {
  applied = Paper { ..evaluation, progress: :applied(Application { day: day("2027-03-01") }) }
  tab = visit_with(titled_bundle([on_weekdays(translation), applied]), "2027-03-06")
  expect column(tab, :needed) == ["Translation", "Apply on 8 Mar 2027"]
  expect tab.texts(css("nav small")) == ["Apply on 8 Mar 2027"]
  expect advice(tab) == ["Apply for Translation on 8 March 2027, and no later than 21 June 2027."]

  tab.click("Mark applied: Translation")
  expect tab.count(css("dialog .alert")) == 0
  tab.click("Move to Applied for")
  expect column(tab, :applied)[..3] == ["Translation", "Applied for 6 Mar 2027", "Due 3 Apr 2027"]
}

test "a paper that needs one that comes on a Saturday is applied for on the Monday" {
  permit = on_weekdays(needing(office_paper("Permit", 4), [1]))
  tab = visit_with(titled_bundle([paper("Translation", wait: 12), permit, evaluation]))
  expect advice(tab)[2]
    == "Apply for Permit on 15 March 2027, and no later than 21 June 2027. It needs Translation first."
  expect bars(tab, "Permit")[..2] == [
    "Needs another paper from 1 Mar 2027 to 14 Mar 2027",
    "Waiting from 15 Mar 2027 to 11 Apr 2027",
  ]
  expect steps(tab)[6..13] == [
    "Saturday 13 March 2027",
    "You should get: Translation",
    "Monday 15 March 2027",
    "Apply for: Permit",
    not_at_weekends,
    "You need this first: Translation.",
    "The last day to apply is 21 June 2027.",
  ]
}

test "the tick survives a reload, a backup and copying, and a substitute has its own" {
  tab = visit_with_fingerprints(10)
  tab.reload()
  expect column(tab, :needed)[1] == "Delay until 10 May 2027"

  tab.click("Back up")
  click_box(tab, "Fingerprints")
  choose_file(tab, tab.downloads()[0].text())
  tab.click("Restore them")
  wait(10s)  // Until it goes, the notice of that covers a long form's Save.
  expect column(tab, :needed)[1] == "Delay until 10 May 2027"

  start_copying(tab, "Yusuf Karimi")
  tab.click("Save")
  expect tab.texts(css("h1")) == ["Yusuf Karimi"]
  expect column(tab, :needed)[1] == "Delay until 10 May 2027"

  choose_from_menu(tab, "Fingerprints", "Edit…")
  tab.click("Add an acceptable substitute")
  expect tab.is_checked(first_paper.weekdays_box())
  expect not tab.is_checked(substitute(1).weekdays_box())
  for (field, text) in [
    ("Name", "Ink card"),
    ("Wait", "10"),
    ("Unit of the wait", "days"),
    ("Lifespan", "3"),
  ] {
    tab.type(substitute(1).field(field), text)
  }

  tab.click("Save")
  choose_from_menu(tab, "Fingerprints", "Substitutes…")
  tab.click("Use this: Ink card")
  expect column(tab, :needed)[..2] == ["Ink card", "Delay until 9 May 2027"]
}

test "a weekend that's lost puts off the submission date, and counts in a conflict" {
  tab = visit_with(titled_bundle([on_weekdays(translation)]), "2027-03-06")
  expect verdict(tab)[1] == "Aim to submit on 5 April 2027"
  set_dates(tab, "Deadline", "2027-04-04")
  expect tab.texts(css(".problems p")) == [
    "The deadline is 4 April 2027, but Translation can’t arrive before 5 April 2027 (1 day later).",
  ]
  expect bars(tab, "Translation")
    == ["Would take from 8 Mar 2027 to 4 Apr 2027", "Could be valid from 5 Apr 2027"]
}

test "a paper that can't last from Friday to the chosen Sunday is named alone" {
  photo = on_weekdays(paper("Photo", lasts: 2))
  tab = visit_with(titled_bundle([photo, translation], Dates { chosen_day: day("2027-04-04") }))
  expect verdict(tab)[0] == "No window" and tab.texts(css(".blamed .name")) == ["Photo"]
  expect tab.texts(css(".problems p")) == [
    "Photo would run out before the bundle could be submitted. It can’t be applied for at weekends.",
  ]
  tab.click("Plan to print")
  expect tab.texts(css(".opening p"))[1]
    == "Photo would be too old before you could send it. {not_at_weekends}"
}

fn medical_and_permit(lasts: LifespanCount) -> List<Paper> {
  [paper("Medical", wait: 7, lasts: lasts), on_weekdays(needing(paper("Permit", wait: 28), [1]))]
}

fn reasons(tab: BrowserTab) -> List<Text> {
  on_board = tab.texts(css(".problems :is(p, button)"))
  tab.click("Plan to print")
  on_board + tab.texts(css(".opening p"))[1..2]
}

// For Sunday 6 June, the medical has to come by 7 May, and the permit then comes on 4 June.
test "a paper that outlasts its chain, and misses only the chosen date, is said to miss that" {
  dates = Dates { chosen_day: day("2027-06-06") }
  tab = visit_with(titled_bundle(medical_and_permit(each(30, 29)), dates))
  expect verdict(tab)[0] == "No window" and tab.texts(css(".troubled h3")) == ["Medical", "Permit"]
  expect reasons(tab) == [
    "Medical must come in time for Permit, and would run out before a submission on 6 June 2027.",
    "Change the dates",
    "You need Medical early, for Permit. It would be too old on 6 June 2027.",
  ]
}

test "one that doesn't outlast its chain is still said to run out first" {
  tab = visit_with(titled_bundle(medical_and_permit(28), Dates { chosen_day: day("2027-06-06") }))
  expect reasons(tab) == [
    "Medical would run out before Permit could come.",
    "Medical would be too old before Permit could come.",
  ]
}

test "such a conflict gives the deadline's date too, and a day later there's a plan" {
  papers = medical_and_permit(30) + [paper("Evaluation", wait: 146)]
  (bundle, field, missed, next) = each(
    (
      titled_bundle(papers[..2], Dates { chosen_day: day("2027-06-06") }),
      "Submission date",
      "6 June",
      "2027-06-07",
    ),
    (
      titled_bundle(papers, Dates { deadline: day("2027-07-25") }),
      "Deadline",
      "25 July",
      "2027-07-26",
    ),
  )
  tab = visit_with(bundle)
  expect tab.texts(css(".problems p")) == [
    "Medical must come in time for Permit, and would run out before a submission on {missed} 2027.",
  ]
  tab.click("Change the dates")
  tab.type(field, next)
  tab.click("Save")
  expect verdict(tab)[1] == "Aim to submit on {days.long(day(next))}"
}

// The test is valid until Sunday 25 July, which is the day that the evaluation comes.
test "with no date of the coach's own, there's none to offer to change" {
  english = paper("English test", lasts: 147, progress: held(day("2027-03-01")))
  tab = visit_with(
    titled_bundle(medical_and_permit(30) + [paper("Evaluation", wait: 146), english])
  )
  expect reasons(tab) == [
    "Medical must come in time for Permit, and would run out before a submission on 25 July 2027.",
    "You need Medical early, for Permit. It would be too old on 25 July 2027.",
  ]
}
