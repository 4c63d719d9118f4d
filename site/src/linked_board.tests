// What the board says when one paper needs another first. Today is 1 March 2027.
import test_tabs { BrowserTab, css }
import ./days { LifespanCount }
import ./helpers {
  day, held, linked_bundle, needing, office_paper, paper, police_check, titled_bundle, translation,
}
import ./paper_fields { first_paper }
import ./papers { Application }
import ./visits {
  advice, choose_file, choose_from_menu, column, move_card, set_dates, start_copying, verdict,
  visit_with,
}

with test_tabs

test "a paper is planned for the day that the one it needs comes" {
  tab = visit_with(linked_bundle())
  expect verdict(tab)[1..] == [
    "Aim to submit on 16 August 2027",
    "Everything should be valid together from 16 August 2027 to 15 September 2027, which is 31 days.",
  ]
  expect advice(tab) == [
    "Apply for Translation today, and no later.",
    "Apply for Evaluation on 29 March 2027, and no later. It needs Translation first.",
    "Delay Police check until 26 May 2027, and no later than 26 July 2027. Applied for today, it would last only until 21 June 2027.",
  ]
  expect column(tab, :needed)[..4]
    == ["Translation", "Apply today", "Evaluation", "Waiting for: Translation"]

  choose_from_menu(tab, "Evaluation", "Edit…")
  tab.click(first_paper.needs_box("Translation"))
  tab.click("Save")
  expect verdict(tab)[1] == "Aim to submit on 19 July 2027"
}

test "each last day to apply leaves time for every paper down the chain" {
  bundle = titled_bundle([
    translation,
    needing(office_paper("Evaluation", 20), [1]),
    office_paper("English test", 6, months: 24),
    needing(office_paper("Exam", 8), [2, 3]),
  ])
  tab = visit_with(bundle)
  expect verdict(tab)[1] == "Aim to submit on 11 October 2027"
  expect column(tab, :needed)[6..]
    == ["Exam", "Waiting for: Evaluation", "Waiting for: English test"]

  set_dates(tab, "Submission date", "2027-11-01")
  expect advice(tab) == [
    "Apply for Translation today, and no later than 22 March 2027.",
    "Apply for English test today, and no later than 26 July 2027.",
    "Apply for Evaluation on 29 March 2027, and no later than 19 April 2027. It needs Translation first.",
    "Apply for Exam on 16 August 2027, and no later than 6 September 2027. It needs Evaluation first. It needs English test first.",
  ]
}

fn visit_with_medical(months: LifespanCount) -> BrowserTab {
  visit_with(titled_bundle([
    office_paper("Medical", 1, months: months),
    needing(office_paper("Permit", 4), [1]),
    office_paper("Evaluation", 20, progress: :applied(Application { day: day("2027-02-15") })),
  ]))
}

test "waiting for a paper that's delayed isn't itself a delay" {
  tab = visit_with_medical(3)
  expect verdict(tab)[1] == "Aim to submit on 5 July 2027"
  expect advice(tab) == [
    "Delay Medical until 28 April 2027, and no later than 31 May 2027. Applied for today, it would last only until 7 June 2027.",
    "Apply for Permit on 5 May 2027, and no later than 7 June 2027. It needs Medical first.",
  ]
}

test "a needed paper that can't leave the days to spare is planned for its last day" {
  tab = visit_with_medical(1)
  expect verdict(tab)[2].contains("from 5 July 2027 to 6 July 2027")
  expect advice(tab) == [
    "Delay Medical until 31 May 2027, and no later. Applied for today, it would last only until 7 April 2027.",
    "Apply for Permit on 7 June 2027, and no later. It needs Medical first.",
  ]
}

const runs_out = "Police check would run out before Clearance could come."

test "a paper that can't last through the wait of one that needs it leaves no window" {
  var bundle =
    titled_bundle([police_check, needing(office_paper("Clearance", 20), [1]), translation])
  bundle.requirements[0].substitutes = [office_paper("Fingerprints", 6, months: 6)]
  tab = visit_with(bundle)
  expect verdict(tab)[0] == "No window" and tab.texts(css(".problems p")) == [runs_out]
  expect column(tab, :needed) == [
    "Police check",
    "No date until there’s a plan",
    "Its dates conflict",
    "Clearance",
    "Waiting for: Police check",
    "Its dates conflict",
    "Translation",
    "No date until there’s a plan",
  ]
  expect tab.texts(css(".blamed .name")) == ["Police check", "Clearance"]
  expect tab.texts(css(".problems button")) == ["Replace Police check"]
}

// A page's clock can't go back to January 2027. The months of 2029 are as long, and advice.tests
// has the same papers in 2027.
test "the date waits for months that are long enough, unless the deadline comes first" {
  bundle = titled_bundle([police_check, needing(office_paper("Clearance", 13), [1])])
  tab = visit_with(bundle, "2029-01-04")
  expect verdict(tab)[1..]
    == ["Aim to submit on 31 May 2029", "Everything should be valid together on 31 May 2029 only."]
  expect advice(tab) == [
    "Delay Police check until 8 February 2029, and no later. Applied for today, it would last only until 24 April 2029.",
    "Apply for Clearance on 1 March 2029, and no later. It needs Police check first.",
  ]
  set_dates(tab, "Deadline", "2029-05-30")
  expect verdict(tab)[0] == "No window" and tab.texts(css(".problems p")) == [runs_out]
}

test "a conflict counts the whole chain, and says what the late paper needs" {
  var bundle = linked_bundle()
  bundle.requirements[2].paper.progress = held(day("2027-02-20"))
  expect visit_with(bundle).texts(css(".problems p")) == [
    "Police check is valid until 19 May 2027, but Evaluation can’t arrive before 16 August 2027 (89 days later). It needs Translation first.",
  ]
}

test "a card waits for a late paper until it's in hand" {
  var bundle = linked_bundle()
  bundle.requirements[0].paper.progress = :applied(Application { day: day("2027-01-04") })
  tab = visit_with(bundle)
  expect verdict(tab)[1] == "Aim to submit on 19 July 2027"
  expect advice(tab)[1] == "Apply for Evaluation today, and no later. It needs Translation first."
  expect column(tab, :needed)[..3] == ["Evaluation", "Waiting for: Translation", "Police check"]

  tab.click("Mark held: Translation")
  tab.type("Issued on", "2027-02-26")
  tab.click("Move to Held")
  expect column(tab, :needed)[..2] == ["Evaluation", "Apply today"]
  expect advice(tab)[0] == "Apply for Evaluation today, and no later."
  tab.click("Mark applied: Evaluation")
  expect tab.count(css("dialog .alert")) == 0
}

test "moving a card too soon is warned about and accepted, and its links then stop counting" {
  tab = visit_with(linked_bundle())
  tab.click("Mark applied: Evaluation")
  expect tab.texts(css("dialog .alert")) == ["Not in hand yet: Translation."]
  tab.click("Move to Applied for")
  expect verdict(tab)[1] == "Aim to submit on 19 July 2027"
  expect advice(tab)[0] == "Apply for Translation today, and no later than 21 June 2027."
  choose_from_menu(tab, "Evaluation", "Correct its dates")
  expect tab.count(css("dialog .alert")) == 0
  tab.click("Cancel")
  move_card(tab, "Evaluation", :needed)
  expect verdict(tab)[1] == "Aim to submit on 16 August 2027"
}

test "a link means whichever paper is on the board" {
  var bundle = linked_bundle()
  bundle.requirements[0].substitutes = [office_paper("Sworn statement", 1)]
  tab = visit_with(bundle)
  choose_from_menu(tab, "Translation", "Mark unobtainable")
  expect tab.texts(css("dialog .effect")) == ["Could submit on 26 Jul 2027"]
  tab.click(css("dialog .offers button"))
  expect advice(tab)[1]
    == "Apply for Evaluation on 8 March 2027, and no later. It needs Sworn statement first."
  expect column(tab, :needed)[2..4] == ["Evaluation", "Waiting for: Sworn statement"]
}

test "a substitute has links of its own" {
  var bundle = linked_bundle()
  bundle.requirements[1].substitutes = [office_paper("Interview", 22)]
  tab = visit_with(bundle)
  choose_from_menu(tab, "Evaluation", "Substitutes…")
  tab.click("Use this: Interview")
  expect verdict(tab)[1] == "Aim to submit on 2 August 2027"
  expect advice(tab)[1] == "Apply for Translation today, and no later than 5 July 2027."
}

test "a new client who copies the requirements keeps the links" {
  tab = visit_with(linked_bundle())
  start_copying(tab, "Yusuf Karimi")
  tab.click("Save")
  expect tab.texts(css("h1")) == ["Yusuf Karimi"]
  expect verdict(tab)[1] == "Aim to submit on 16 August 2027"
}

test "a link goes with its requirement, comes back with Undo, and survives a reload and a backup" {
  tab = visit_with(linked_bundle())
  choose_from_menu(tab, "Translation", "Delete the requirement")
  expect verdict(tab)[1] == "Aim to submit on 19 July 2027"
  expect column(tab, :needed)[..2] == ["Evaluation", "Apply today"]
  tab.click("Undo")
  tab.reload()
  expect verdict(tab)[1] == "Aim to submit on 16 August 2027"

  tab.click("Back up")
  choose_from_menu(tab, "Translation", "Delete the requirement")
  choose_file(tab, tab.downloads()[0].text())
  tab.click("Restore them")
  expect verdict(tab)[1] == "Aim to submit on 16 August 2027"
  expect column(tab, :needed)[2..4] == ["Evaluation", "Waiting for: Translation"]
}

test "a loop in damaged storage blocks the plan until a link is unticked" {
  evaluation = needing(paper("Evaluation", wait: 140), [1])
  tab = visit_with(titled_bundle([needing(translation, [2]), evaluation]))
  expect verdict(tab)[..2] == ["Blocked", "These links can’t be followed"]
  tab.click("Plan to print")
  expect tab.count(css(".step")) == 0
  expect tab.texts(css(".opening p")) == ["Talk to your coach before you pay for anything."]

  tab.click("Board")
  choose_from_menu(tab, "Translation", "Edit…")
  tab.click(first_paper.needs_box("Evaluation"))
  tab.click("Save")
  expect verdict(tab)[1] == "Aim to submit on 16 August 2027"
}

test "a link to nothing in damaged storage is ignored" {
  tab = visit_with(titled_bundle([needing(translation, [2])]))
  expect verdict(tab)[1] == "Aim to submit on 29 March 2027"
}
