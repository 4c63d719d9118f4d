// A move form that's left open while another tab changes its card.
import test_tabs { BrowserTab, css, open_tab }
import ./bundles { Bundle }
import ./days { EnteredDay }
import ./helpers { day, held, paper, police_check, titled_bundle }
import ./papers { Application, Issue, Paper, Progress, Stage }
import ./visits {
  accept, choose_from_menu, column, mistakes, open_move, save_elsewhere, saved_bundle, verdict,
  visit, visit_with,
}

with test_tabs

const changed = "This card was changed in another tab."

fn board_with(progress: Progress) -> Bundle {
  titled_bundle([Paper { ..police_check, progress }, paper("Evaluation", wait: 28)])
}

fn save_issue_date(tab: BrowserTab, item: Str, date: Str) {
  choose_from_menu(tab, "Police check", item)
  tab.type("Issued on", date)
  accept(tab)
}

test "a form that was left open doesn't erase another tab's issue date at the first press" {
  set_time_limit(120s)
  (tab, other) = (visit_with(board_with(:needed)), open_tab("/"))
  is_dragged = each(false, true)
  if is_dragged {
    tab.resize(1280, 1400)
    tab.drag(css("h3", text: "Police check"), css(".stage-applied .cards"))
  } else {
    tab.click("Mark applied: Police check")
  }

  save_issue_date(other, "Move to Held…", "2026-12-10")
  tab.click("Move to Applied for")
  expect mistakes(tab) == ["{changed} It’s now in Held. Issued on: 10 December 2026."]
  expect column(other, :held)[0] == "Police check"

  if each(false, true) {
    tab.click("Move to Applied for")
    expect column(tab, :applied) == ["Police check", "Applied for 1 Mar 2027", "Due 22 Mar 2027"]
  } else {
    tab.click("Cancel")
    expect column(tab, :held)[0] == "Police check" and verdict(tab)[0] == "No window"
  }
}

test "the warning gives every date of a card that another tab has submitted" {
  (tab, other) = (visit_with(board_with(:needed)), open_tab("/"))
  tab.click("Mark applied: Police check")
  open_move(other, "Police check", :needed, :submitted)
  other.type("Issued on", "2027-02-10")
  other.type("Last valid day", "2027-06-30")
  other.type("Submitted on", "2027-02-20")
  accept(other)
  theirs = saved_bundle(other)

  accept(tab)
  expect saved_bundle(tab) == theirs
  expect mistakes(tab) == [
    "{changed} It’s now in Submitted. Issued on: 10 February 2027. Last valid day: 30 June 2027. "
      + "Submitted on: 20 February 2027.",
  ]
}

test "a move to Held warns of another tab's dates of applying, and then goes ahead" {
  (tab, other) = (visit_with(board_with(:needed)), open_tab("/"))
  open_move(tab, "Police check", :needed, :held)
  other.click("Mark applied: Police check")
  other.type("Applied on", "2027-02-01")
  other.type("Promised for", "2027-03-10")
  accept(other)

  tab.type("Issued on", "2027-02-15")
  accept(tab)
  expect mistakes(tab) == [
    "{changed} It’s now in Applied for. Applied on: 1 February 2027. Promised for: 10 March 2027.",
  ]
  accept(tab)
  expect column(tab, :held) == ["Police check", "Valid until 14 May 2027"]
}

test "planning a new paper stops if another tab has corrected its issue date" {
  (tab, other) = (visit_with(board_with(held(day("2026-11-10")))), open_tab("/"))
  tab.click("Plan a new Police check")
  save_issue_date(other, "Correct its dates", "2027-02-10")
  tab.click("Move to Needed")
  expect mistakes(tab) == ["{changed} It’s now in Held. Issued on: 10 February 2027."]
  tab.click("Cancel")
  expect column(tab, :held) == ["Police check", "Valid until 9 May 2027"]
}

test "it doesn't stop for a change to another card" {
  (tab, other) = (visit_with(board_with(held(day("2026-11-10")))), open_tab("/"))
  tab.click("Plan a new Police check")
  other.click("Mark applied: Evaluation")
  other.click("Move to Applied for")
  tab.click("Move to Needed")
  expect column(tab, :needed)[0] == "Police check"
}

test "a form that was left open doesn't revive a paper that another tab found had run out" {
  (tab, other) = (visit(), open_tab("/"))
  tab.click("Mark submitted: English test")
  choose_from_menu(other, "English test", "Correct its dates")
  other.type("Last valid day", "2027-07-04")
  other.click("Save")
  tab.click("Move to Submitted")
  expect column(tab, :submitted)[..3]
    == ["English test", "Submitted 1 Mar 2027", "Valid until 4 Jul 2027"]
}

const applied = Progress.applied(Application { day: day("2027-02-01") })
const issue = Issue { day: day("2027-02-10") }
const corrected = Issue { day: day("2027-02-12"), printed_end: day("2027-06-30") }
const sent = Progress.submitted(issue, day("2027-02-20"))

const their_saves = [
  Progress.needed,
  applied,
  Progress.applied(Application { day: day("2027-02-01"), promised: day("2027-03-10") }),
  Progress.held(issue),
  Progress.held(corrected),
  sent,
  Progress.submitted(corrected, day("2027-02-20")),
  Progress.submitted(issue, day("2027-02-25")),
]

// No two kinds of date above are on the same day, so a day tells which it is.
fn days_of(progress: Progress) -> List<EnteredDay> {
  all: List<EnteredDay?> = match progress {
    :needed => []
    :applied(it) => [it.day, it.promised]
    :held(it) => [it.day, it.printed_end]
    :submitted(it, on) => [it.day, it.printed_end, on]
  }

  all.filter_map(it => it)
}

fn saved_check(tab: BrowserTab) -> Paper { saved_bundle(tab).requirements[0].paper }

fn is_warned(tab: BrowserTab) -> Bool { mistakes(tab).any(it => it.starts_with(changed)) }

test "any move stops once, and gives the card's dates, just if it would lose one from another tab" {
  set_time_limit(240s)
  at_opening = each(Progress.needed, applied, Progress.held(issue), sent)
  tab = visit_with(board_with(at_opening))
  for stage in Stage.all {
    if stage == :needed and at_opening is :needed { continue }
    for theirs in their_saves {
      save_elsewhere(tab, board_with(at_opening))
      open_move(tab, "Police check", at_opening.stage(), stage)
      save_elsewhere(tab, board_with(theirs))
      if stage is :held | :submitted and tab.value("Issued on").is_empty() {
        tab.type("Issued on", "2027-02-15")
      }

      accept(tab)
      was_stopped = tab.count(css("dialog")) > 0
      if was_stopped {
        card = saved_check(tab)
        expect card.progress == theirs and is_warned(tab)
        expect tab.has_text(css("dialog"), "It’s now in {card.stage().title}.")
        expect days_of(theirs).all(it => tab.has_text(css("dialog"), days.long(it)))
        accept(tab)
      }

      moved = saved_check(tab)
      expect moved.stage() == stage and tab.count(css("dialog")) == 0
      kept = days_of(at_opening) + days_of(moved.progress)
      expect was_stopped == days_of(theirs).any(it => not kept.has(it))
    }
  }
}

test "a second press stops too if the dates have changed again, even back to what they were" {
  tab = visit_with(board_with(:held(issue)))
  open_move(tab, "Police check", :held, :needed)
  for theirs in [Progress.held(corrected), sent, Progress.held(issue)] {
    save_elsewhere(tab, board_with(theirs))
    expect not is_warned(tab)
    accept(tab)
    expect is_warned(tab) and saved_check(tab).progress == theirs
  }

  accept(tab)
  expect saved_check(tab).progress is :needed
}

test "a form that has been typed in also takes just two presses" {
  tab = visit_with(board_with(:needed))
  open_move(tab, "Police check", :needed, :applied)
  tab.type("Applied on", "2027-02-01")
  save_elsewhere(tab, board_with(:held(issue)))
  accept(tab)
  expect is_warned(tab) and saved_check(tab).progress == :held(issue)
  accept(tab)
  expect saved_check(tab).progress == applied
}

test "another tab's date isn't typed over unseen just because it's the form's own suggestion" {
  today = day("2027-03-01")
  (at_opening, theirs, stage, field) = each(
    (Progress.needed, Progress.applied(Application { day: today }), Stage.applied, "Applied on"),
    (Progress.held(issue), Progress.submitted(issue, today), Stage.submitted, "Submitted on"),
  )
  tab = visit_with(board_with(at_opening))
  open_move(tab, "Police check", at_opening.stage(), stage)
  tab.type(field, "2027-02-25")
  save_elsewhere(tab, board_with(theirs))
  accept(tab)
  expect is_warned(tab) and saved_check(tab).progress == theirs
  accept(tab)
  expect days_of(saved_check(tab).progress).has(day("2027-02-25"))
}

test "a date that both tabs have typed is asked about once, as in any other form" {
  tab = visit_with(board_with(:needed))
  open_move(tab, "Police check", :needed, :held)
  tab.type("Issued on", "2027-02-15")
  save_elsewhere(tab, board_with(:held(issue)))
  accept(tab)
  expect not is_warned(tab)
  tab.click("Keep mine")
  accept(tab)
  expect saved_check(tab).progress == held(day("2027-02-15"))
}

test "a save that this tab hasn't heard of isn't erased either" {
  tab = visit_with(board_with(:held(issue)))
  open_move(tab, "Police check", :held, each(Stage.needed, Stage.submitted))
  save_elsewhere(tab, board_with(:held(corrected)), is_heard: false)
  accept(tab)
  expect is_warned(tab) and saved_check(tab).progress == :held(corrected)
}

test "nor are the dates of a substitute that another tab has chosen and filled in" {
  var bundle = board_with(:held(issue))
  bundle.requirements[0].substitutes = [paper("Fingerprints")]
  tab = visit_with(bundle)
  open_move(tab, "Police check", :held, :needed)
  bundle.requirements[0].switch_to(0)
  bundle.requirements[0].paper.record(:held(issue))
  save_elsewhere(tab, bundle)
  accept(tab)
  expect is_warned(tab) and saved_bundle(tab) == bundle
}

test "a move saves nothing if its card has gone, though this tab hadn't heard" {
  var bundle = board_with(:needed)
  tab = visit_with(bundle)
  tab.click("Mark applied: Police check")
  bundle.delete(1)
  save_elsewhere(tab, bundle, is_heard: false)
  accept(tab)
  expect saved_bundle(tab) == bundle and tab.count(css("dialog")) == 0 and tab.is_disabled("Undo")
}
