import json
import test_tabs { BrowserTab, css }
import ./caseloads { Caseload, Client, Profile }
import ./helpers {
  bundle_of, day, fingerprints_bundle, held, linked_bundle, lost, needing, office_paper,
  saturday_arrival_bundle, saturday_opening_bundle, translation,
}
import ./paper_fields { first_paper }
import ./papers { Application, Issue, Paper, Progress, Terms }
import ./visits {
  choose_from_menu, come_back, move_card, open_client, toggle_weekdays_box, verdict, visit,
  visit_with,
}

with test_tabs

// It was due on 4 January 2027.
const evaluation = office_paper("Credential evaluation", 20, progress: :applied(Application {
  day: day("2026-08-17"),
}))

const english = office_paper("English test", 4, months: 24, progress: held(day("2026-09-01")))
const medical = office_paper("Medical certificate", 1, months: 1)
const diploma = office_paper("Translated diploma", 2)

test "the printed plan has each step in order, with its date" {
  tab = visit()
  tab.click("Plan to print")
  expect tab.is_visible("Made on 1 March 2027")
  expect tab.texts(css(".opening p"))[1..]
    == ["Your day is 5 July 2027.", "You still need to pay $45."]
  expect tab.texts(css(".step :is(p, h4, li)")) == [
    "Monday 1 March 2027",
    "Apply for: Letter from former employer",
    "Ask them to write the years you worked there.",
    "The last day to apply is 10 May 2027.",
    "Wednesday 14 April 2027",
    "Apply for: Police check",
    "Do not apply before this day. The paper could get too old.",
    "Go to the police station. Take your residence card.",
    "It costs $45.",
    "The last day to apply is 14 June 2027.",
    "Monday 26 April 2027",
    "You should get: Letter from former employer",
    "Wednesday 5 May 2027",
    "You should get: Police check",
    "Monday 5 July 2027",
    "You should get: Credential evaluation",
    "Monday 5 July 2027",
    "Send your papers to the Board of Engineers",
    "Send these:",
    "Police check",
    "Letter from former employer",
    "Credential evaluation",
    "English test",
    "Translated diploma",
    "The last day to send them is 4 August 2027.",
  ]
  expect tab.texts(css(".sheet > ul li")) == [
    "English test. It is good until 17 August 2027.",
    "Translated diploma. It has no end date.",
    "Certified copy of residence card. It is good until 7 February 2028. You sent it on 22 February 2027.",
  ]
}

test "a printout has the plan, and no other client's name" {
  tab = visit()
  tab.click("Plan to print")
  expect tab.is_visible("Olena Kovalenko") and tab.is_visible("Print")
  tab.set_printing(true)
  expect tab.is_visible("Plan for Amal Haddad")
  expect not tab.is_visible("Olena Kovalenko") and not tab.is_visible("Print")
}

test "with no window there are no steps to follow, and the sheet says why" {
  tab = visit()
  open_client(tab, "Olena Kovalenko")
  tab.click("Plan to print")
  expect tab.count(css(".step")) == 0
  expect tab.texts(css(".opening p"))[1]
    .starts_with("Police check is good only until 19 April 2027.")
}

test "a late paper becomes something to ask about" {
  var tab = visit()
  move_card(tab, "Letter from former employer", :applied)
  come_back(edit tab, "2027-04-27")
  tab.click("Plan to print")
  expect tab.texts(css(".step-ask :is(.date, h4)"))
    == ["Tuesday 27 April 2027", "Ask about: Letter from former employer"]
}

test "a client whose last paper is late is told to wait for it, and not to send today" {
  tab = visit_with(bundle_of([evaluation, english]), "2027-03-05")
  expect verdict(tab)[..2] == ["Not ready yet", "Waiting for a late paper"]
  expect tab.texts(css(".advice :is(.verb, p)")) == [
    "Chase",
    "Credential evaluation was due on 4 January 2027. The plan counts on it coming today.",
  ]
  tab.click("Plan to print")
  expect tab.texts(css(".opening p"))[1..]
    == ["Your day is 5 March 2027.", "A paper is late, so your plan may change."]
  expect tab.texts(css(".step-send div :is(p, li)")) == [
    "Do not send until you have: Credential evaluation.",
    "Send these:",
    "Credential evaluation",
    "English test",
    "The last day to send them is 31 August 2028.",
  ]
}

test "while a paper is late, only one that can run out has a warning about applying" {
  tab = visit_with(bundle_of([evaluation, medical, diploma]), "2027-03-05")
  expect verdict(tab)[1] == "Aim to submit on 19 March 2027"
  expect tab.texts(css(".advice p")) == [
    "Credential evaluation was due on 4 January 2027. The plan counts on it coming today.",
    "Translated diploma today, and no later.",
    "Medical certificate until 12 March 2027, and no later. "
      + "Applied for today, it would last only until 11 April 2027. "
      + "It could run out while a late paper is awaited.",
  ]
  tab.click("Plan to print")
  expect tab.texts(css(".opening p"))[1..]
    == ["Your day is 19 March 2027.", "A paper is late, so your plan may change."]
  expect tab.texts(css(".step-apply :is(p, h4)")) == [
    "Friday 5 March 2027",
    "Apply for: Translated diploma",
    "If you miss this day, tell your coach.",
    "Friday 12 March 2027",
    "Apply for: Medical certificate",
    "Do not apply before this day. The paper could get too old.",
    "Another paper is late. Ask your coach before you apply.",
    "If you miss this day, tell your coach.",
  ]
  expect tab.texts(css(".step-send div p"))[0]
    == "Do not send until you have: Credential evaluation."
}

// Reads the board and then the sheet, and goes back to the board.
fn lateness_warnings(tab: BrowserTab) -> Int {
  var text = tab.screen()
  tab.click("Plan to print")
  text.add(tab.screen())
  tab.click("Board")
  warnings: List<Text> = [
    "Waiting for a late paper",
    "It could run out while a late paper is awaited.",
    "A paper is late, so your plan may change.",
    "Another paper is late.",
    "Do not send until you have",
  ]
  warnings.count(warning => text.contains(warning))
}

fn promise_evaluation(tab: BrowserTab, date: Str) {
  choose_from_menu(tab, "Credential evaluation", "Correct its dates")
  tab.type("Promised for", date)
  tab.click("Save")
}

test "the warnings go once the late paper is promised for a later day" {
  tab = visit_with(bundle_of([evaluation, medical, diploma]), "2027-03-05")
  expect lateness_warnings(tab) == 4
  promise_evaluation(tab, "2027-04-30")
  expect verdict(tab)[1] == "Aim to submit on 30 April 2027" and lateness_warnings(tab) == 0
  tab.click("Plan to print")
  expect tab.texts(css(".step-apply :is(.date, h4)"))[2..]
    == ["Friday 23 April 2027", "Apply for: Medical certificate"]
}

test "the warnings go once the late paper is promised for today, or comes" {
  tab = visit_with(bundle_of([evaluation, english]), "2027-03-05")
  expect lateness_warnings(tab) == 3
  promise_evaluation(tab, "2027-03-05")
  expect verdict(tab)[1] == "Aim to submit today" and lateness_warnings(tab) == 0
  promise_evaluation(tab, "2027-03-04")
  expect lateness_warnings(tab) == 3
  move_card(tab, "Credential evaluation", :held)
  expect verdict(tab)[1] == "Ready to submit today" and lateness_warnings(tab) == 0
}

test "a ready sheet gives the submission date, and not the last day of the window" {
  check = office_paper("Police check", 3, months: 3, progress: held(day("2027-02-28")))
  tab = visit_with(bundle_of([check]), "2027-03-05")
  expect verdict(tab)[0] == "Ready"
  tab.click("Plan to print")
  expect tab.texts(css(".opening p")) == ["You have all your papers.", "Your day is 5 March 2027."]
  expect tab.is_visible("The last day to send them is 27 May 2027.")
}

test "a step to apply follows the arrival of the paper that it needs, whichever was entered first" {
  var bundle = linked_bundle()
  if each(false, true) { bundle.requirements.reverse() }
  tab = visit_with(bundle)
  tab.click("Plan to print")
  expect tab.texts(css(".step :is(p, h4)"))[3..9] == [
    "Monday 29 March 2027",
    "You should get: Translation",
    "Monday 29 March 2027",
    "Apply for: Evaluation",
    "You need this first: Translation.",
    "If you miss this day, tell your coach.",
  ]
  expect tab.texts(css(".checklist li")).sorted() == ["Evaluation", "Police check", "Translation"]
}

test "a step to apply names each paper that it needs" {
  tab = visit_with(bundle_of([
    translation,
    needing(office_paper("Evaluation", 20), [1]),
    office_paper("English test", 6, months: 24),
    needing(office_paper("Exam", 8), [2, 3]),
  ]))
  tab.click("Plan to print")
  expect tab.texts(css(".step-apply :is(p, h4)"))[10..14] == [
    "Monday 16 August 2027",
    "Apply for: Exam",
    "You need this first: Evaluation.",
    "You need this first: English test.",
  ]
}

test "the paper that's needed first is named whether it's late or in hand" {
  var bundle = linked_bundle()
  bundle.requirements[0].paper.progress = :applied(Application { day: day("2027-01-04") })
  bundle.requirements.reverse()
  tab = visit_with(bundle)
  tab.click("Plan to print")
  expect tab.texts(css(".step h4"))[..2] == ["Ask about: Translation", "Apply for: Evaluation"]
  expect tab.is_visible("You need this first: Translation.")
  tab.click("Board")
  move_card(tab, "Translation", :held)
  tab.click("Plan to print")
  expect tab.is_visible("You need this first: Translation.")
}

test "a conflict on the sheet names the whole chain, with one date to a sentence" {
  var bundle = linked_bundle()
  bundle.requirements[2].paper.progress = held(day("2027-02-20"))
  tab = visit_with(bundle)
  tab.click("Plan to print")
  expect tab.texts(css(".opening p"))[1]
    == "Police check is good only until 19 May 2027. Evaluation cannot come before 16 August 2027. It needs Translation first."
}

const not_at_weekends = "You cannot apply on Saturday or Sunday."

// The lines of the sheet's steps, before the one for sending.
fn steps(tab: BrowserTab) -> List<Text> {
  tab.click("Plan to print")
  lines = tab.texts(css(".step:not(.step-send) :is(p, h4)"))
  tab.click("Board")
  lines
}

test "a step to apply on weekdays only says so, and is on the Monday" {
  tab = visit_with(fingerprints_bundle(10))
  expect steps(tab) == [
    "Monday 1 March 2027",
    "Apply for: Evaluation",
    "If you miss this day, tell your coach.",
    "Monday 10 May 2027",
    "Apply for: Fingerprints",
    "Do not apply before this day. The paper could get too old.",
    not_at_weekends,
    "The last day to apply is 9 July 2027.",
    "Thursday 20 May 2027",
    "You should get: Fingerprints",
    "Monday 19 July 2027",
    "You should get: Evaluation",
  ]

  toggle_weekdays_box(tab, "Fingerprints")
  expect not steps(tab).has(not_at_weekends)
}

test "the last day to apply is never a Saturday for such a paper" {
  tab = visit_with(fingerprints_bundle(2))
  expect steps(tab).has("The last day to apply is 16 July 2027.")
  toggle_weekdays_box(tab, "Fingerprints")
  expect steps(tab).has("The last day to apply is 17 July 2027.")
}

test "a client who only waits for Monday isn't told not to apply sooner" {
  tab = visit_with(saturday_opening_bundle())
  expect not steps(tab).any(line => line.starts_with("Do not apply"))
}

test "a paper that comes on a Saturday is followed by a step on the Monday" {
  tab = visit_with(saturday_arrival_bundle())
  expect steps(tab)[6..13] == [
    "Saturday 13 March 2027",
    "You should get: Translation",
    "Monday 15 March 2027",
    "Apply for: Permit",
    not_at_weekends,
    "You need this first: Translation.",
    "The last day to apply is 21 June 2027.",
  ]
}

// A test can't measure part of a text, so these look for what makes a browser keep the order.
fn kept_in_order(tab: BrowserTab) -> List<Text> { tab.texts(css(".sheet bdo[dir=ltr]")) }

test "a phone number after Arabic or Hebrew words reads left to right, and is saved as typed" {
  set_time_limit(120s)
  (contact, note) = ("Your name and number, for the printed plan", first_paper.note())
  (number, words, noted) = each(
    ("020 7946 0958", "טלפון", "03 555 0132"),
    ("415-555-0132", "اتصل بالمكتب", "+44 (20) 7946 0958"),
  )
  tab = visit_with(bundle_of([diploma]))
  choose_from_menu(tab, "Samira Noor", "Edit details…")
  tab.type(contact, "سارة حداد {number}")
  tab.click("Save")
  choose_from_menu(tab, "Translated diploma", "Edit…")
  tab.type(note, "{words} {noted}")
  tab.click("Save")

  tab.click("Plan to print")
  for is_printing in [true, false] {
    tab.set_printing(is_printing)
    expect kept_in_order(tab) == [noted, number]
    expect tab.is_visible("Your coach: سارة حداد {number}") and tab.is_visible("{words} {noted}")
  }

  tab.click("Back up")
  backup = tab.downloads()[0].text()
  expect backup.contains("\"سارة حداد {number}\"") and backup.contains("\"{words} {noted}\"")
  choose_from_menu(tab, "Samira Noor", "Edit details…")
  expect tab.value(contact) == "سارة حداد {number}"
}

test "wherever any sheet shows what the coach typed, a number in it keeps its order" {
  set_time_limit(120s)
  number = "020 7946 0958"
  typed = "مكتب {number} الرئيسي"
  sent = Progress.submitted(Issue { day: day("2026-01-05") }, day("2027-02-01"))
  var bundle = bundle_of(
    each(
      [evaluation, english, needing(medical, [2])],
      [english, office_paper("Review", 200), medical, needing(office_paper("Permit", 9), [3])],
      [lost(diploma), english],
      [english, english],
      [Paper { ..medical, progress: sent }, Paper { ..english, progress: sent }],
    )
  )
  for edit card in bundle.requirements {
    card.paper.terms = Terms { ..card.paper.terms, name: typed, note: typed }
  }

  profile = Profile { name: typed, profession: typed, recipient: typed, contact: typed }
  tab = visit()
  tab.store(:local, "caseload", json.encode(Caseload {
    clients: [Client { id: 1, profile, bundle }],
  }))

  tab.click("Plan to print")
  times_shown = tab.texts(css(".sheet"))[0].split_text(number).count(_ => true) - 1
  expect times_shown >= 4 and kept_in_order(tab) == List<Text>.filled(times_shown, number)
}
