import test_tabs { css }
import ./helpers { lost, paper, police_check, submitted, titled_bundle }
import ./papers { Paper }
import ./visits { choose_from_menu, column, move_card, open_client, verdict, visit, visit_with }

with test_tabs

const offered = css("dialog .offers strong")

test "marking a paper unobtainable offers its own substitutes, with what each would do" {
  tab = visit()
  choose_from_menu(tab, "Letter from former employer", "Mark unobtainable")
  expect tab.texts(offered) == ["Sworn statement of work", "Interview with two engineers"]

  // The interview's 26 weeks end on 30 August, after the English test has run out.
  expect tab.texts(css("dialog .effect"))
    == ["Could submit on 5 Jul 2027", "Leaves no shared window"]
  tab.click("Close")
  expect verdict(tab)[..2] == ["Blocked", "1 paper is unobtainable"]
  tab.click("Use this: Sworn statement of work")
  expect verdict(tab)[1] == "Aim to submit on 5 July 2027"
  expect tab.is_visible("$105 left to pay of $845")
}

test "nothing is offered where nothing was entered, and the mark can be taken back" {
  tab = visit()
  choose_from_menu(tab, "Credential evaluation", "Mark unobtainable")
  expect tab.texts(offered) == []
  expect tab.texts(css("dialog .none")) == ["No substitute has been entered for this requirement."]
  tab.click("Unmark Credential evaluation")
  tab.click("Close")
  expect verdict(tab)[1] == "Aim to submit on 5 July 2027"
}

test "an unobtainable paper isn't offered in place of its own substitute" {
  tab = visit()
  open_client(tab, "Dawit Tesfay")
  tab.click("Use this: Knowledge exam")
  expect tab.texts(css(".problems p")) == [
    "The deadline is 29 July 2027, but Knowledge exam can’t arrive before 30 August 2027 (32 days later).",
  ]
  tab.click("Replace Knowledge exam")
  expect tab.texts(offered) == ["Sworn statement of studies"]
}

test "a paper stops blocking the plan if it's unmarked, or turns up after all" {
  tab = visit()
  open_client(tab, "Dawit Tesfay")
  choose_from_menu(tab, "Transcript from the university", "Mark obtainable")
  expect verdict(tab)[1] == "Aim to submit on 10 May 2027"
  tab.click("Undo")
  move_card(tab, "Transcript from the university", :held)
  expect verdict(tab)[1] == "Aim to submit on 7 April 2027"
}

test "moving a lost paper back to Needed doesn't make it obtainable" {
  tab = visit()
  choose_from_menu(tab, "English test", "Mark unobtainable")
  tab.click("Close")
  move_card(tab, "English test", :needed)
  expect column(tab, :needed)[4..] == ["English test", "Unobtainable"]
  expect verdict(tab)[0] == "Blocked"
}

test "correcting a lost paper's dates doesn't make its bundle ready" {
  tab = visit()
  open_client(tab, "Olena Kovalenko")
  move_card(tab, "Credential evaluation", :held)
  move_card(tab, "Medical certificate", :held)
  choose_from_menu(tab, "English test", "Mark unobtainable")
  tab.click("Close")
  choose_from_menu(tab, "English test", "Correct its dates")
  tab.click("Save")
  expect verdict(tab)[0] == "Blocked"
}

test "a substitute that's unmarked is on offer again" {
  tab = visit()
  open_client(tab, "Dawit Tesfay")
  tab.click("Use this: Knowledge exam")
  choose_from_menu(tab, "Knowledge exam", "Substitutes…")
  tab.click("Unmark Transcript from the university")
  expect tab.texts(offered) == ["Sworn statement of studies", "Transcript from the university"]
}

test "a substitute that has been submitted says so, and using it completes the bundle" {
  check = Paper { ..police_check, progress: submitted("2027-02-01", on: "2027-02-20") }
  var bundle = titled_bundle([check, lost(paper("Diploma"))])
  bundle.requirements[1].substitutes = [
    paper("Transcript", progress: submitted("2027-02-10", on: "2027-02-25")),
  ]
  tab = visit_with(bundle)
  expect tab.texts(css(".offers :is(strong, .effect)"))
    == ["Transcript", "Has been submitted already"]
  tab.click("Use this: Transcript")
  expect verdict(tab)[..2] == ["Submitted", "Submitted on 25 February 2027"]
}
