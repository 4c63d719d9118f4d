// A move form that's left open while another tab changes its card.
import test_tabs { BrowserTab, css, open_tab }
import ./bundles { Bundle }
import ./helpers { day, held, paper, police_check, titled_bundle }
import ./papers { Paper, Progress }
import ./visits { choose_from_menu, column, mistakes, verdict, visit_with }

with test_tabs

const changed = "This card was changed in another tab."

fn board_with(progress: Progress) -> Bundle {
  titled_bundle([Paper { ..police_check, progress }, paper("Evaluation", wait: 28)])
}

fn save_issue_date(tab: BrowserTab, item: Str, date: Str) {
  choose_from_menu(tab, "Police check", item)
  tab.type("Issued on", date)
  tab.click(css("dialog .primary"))
}

test "a form that was left open doesn't erase another tab's issue date at the first press" {
  set_time_limit(120s)
  (tab, other) = (visit_with(board_with(:needed)), open_tab("/"))
  is_dragged = each(false, true)
  if is_dragged {
    tab.resize(1280, 1400)
    tab.drag(css("h3", text: "Police check"), css(".stage-applied .cards"))
  } else {
    tab.click("Mark applied: Police check")
  }

  save_issue_date(other, "Move to Held…", "2026-12-10")
  tab.click("Move to Applied for")
  expect mistakes(tab) == ["{changed} It’s now in Held. Issued on: 10 December 2026."]
  expect column(other, :held)[0] == "Police check"

  if each(false, true) {
    tab.click("Move to Applied for")
    expect column(tab, :applied) == ["Police check", "Applied for 1 Mar 2027", "Due 22 Mar 2027"]
  } else {
    tab.click("Cancel")
    expect column(tab, :held)[0] == "Police check" and verdict(tab)[0] == "No window"
  }
}

test "planning a new paper stops if another tab has corrected its issue date" {
  (tab, other) = (visit_with(board_with(held(day("2026-11-10")))), open_tab("/"))
  tab.click("Plan a new Police check")
  save_issue_date(other, "Correct its dates", "2027-02-10")
  tab.click("Move to Needed")
  expect mistakes(tab) == ["{changed} It’s now in Held. Issued on: 10 February 2027."]
  tab.click("Cancel")
  expect column(tab, :held) == ["Police check", "Valid until 9 May 2027"]
}

test "it doesn't stop for a change to another card" {
  (tab, other) = (visit_with(board_with(held(day("2026-11-10")))), open_tab("/"))
  tab.click("Plan a new Police check")
  other.click("Mark applied: Evaluation")
  other.click("Move to Applied for")
  tab.click("Move to Needed")
  expect column(tab, :needed)[0] == "Police check"
}
