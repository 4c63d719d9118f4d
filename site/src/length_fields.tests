// A wait or a lifespan that two tabs edit at once.
import test_tabs { BrowserTab, css, open_tab }
import ./days { Lifespan }
import ./helpers { day, held, paper, titled_bundle }

import ./visits { choose_from_menu, column, verdict, visit_with }

with test_tabs

const june_1 = day("2026-06-01")

// Both tabs have the form for a police check that takes 21 days and lasts 3 months.
fn edit_in_two_tabs() -> (BrowserTab, BrowserTab) {
  var check = paper("Police check", wait: 21, progress: held(june_1))
  check.terms.lifespan = Lifespan { count: 3, unit: :months }
  tab = visit_with(titled_bundle([check, paper("Diploma", progress: held(june_1))]))
  other = open_tab("/")
  for one in [tab, other] { choose_from_menu(one, "Police check", "Edit…") }
  (tab, other)
}

fn type_lifespan(tab: BrowserTab, count: Str, unit: Str) {
  tab.type("Lifespan", count)
  tab.type("Unit of the lifespan", unit)
}

// Saves the other tab and then this one, which has to ask just once, about `theirs`.
fn settle(tab: BrowserTab, other: BrowserTab, theirs: Str, answer: Str) {
  other.click("Save")
  tab.click("Save")
  expect tab.count("Keep mine") == 1 and tab.has_text(css("dialog"), "“{theirs}”")
  tab.click(answer)
  tab.click("Save")
}

fn terms(tab: BrowserTab) -> Text { tab.texts(css(".terms"))[0] }

test "keeping 6 months against 1 year doesn't call a paper that has run out ready" {
  (tab, other) = edit_in_two_tabs()
  type_lifespan(tab, "6", "months")
  type_lifespan(other, "1", "years")
  settle(tab, other, "1 year", "Keep mine")
  expect terms(tab) == "Takes 21 days · lasts 6 months" and verdict(tab)[0] == "No window"
  expect tab.texts(css(".problems p")) == ["Police check ran out on 30 November 2026."]
}

test "using their 1 year saves 1 year" {
  (tab, other) = edit_in_two_tabs()
  type_lifespan(tab, "6", "months")
  type_lifespan(other, "1", "years")
  settle(tab, other, "1 year", "Use theirs")
  expect terms(tab) == "Takes 21 days · lasts 1 year" and verdict(tab)[0] == "Ready"
  expect column(tab, :held)[1] == "Valid until 31 May 2027"
}

test "using their 6 months saves 6 months" {
  (tab, other) = edit_in_two_tabs()
  type_lifespan(tab, "1", "years")
  type_lifespan(other, "6", "months")
  settle(tab, other, "6 months", "Use theirs")
  expect terms(tab) == "Takes 21 days · lasts 6 months"
}

test "6 months can be kept against no expiry, or against a change of just the unit" {
  (tab, other) = edit_in_two_tabs()
  (unit, theirs) = each(("no expiry", "no expiry"), ("years", "3 years"))
  tab.type("Lifespan", "6")
  other.type("Unit of the lifespan", unit)
  settle(tab, other, theirs, "Keep mine")
  expect terms(tab) == "Takes 21 days · lasts 6 months"
}

test "a wait of 28 days can be kept against 5 weeks" {
  (tab, other) = edit_in_two_tabs()
  tab.type("Wait", "28")
  other.type("Wait", "5")
  other.type("Unit of the wait", "weeks")
  settle(tab, other, "5 weeks", "Keep mine")
  expect terms(tab) == "Takes 28 days · lasts 3 months"
}

test "one tab's wait and another's lifespan are both kept, with no choice to make" {
  (tab, other) = edit_in_two_tabs()
  tab.type("Wait", "28")
  type_lifespan(other, "1", "years")
  other.click("Save")
  tab.click("Save")
  expect tab.count("Keep mine") == 0
  tab.click("Save")
  expect terms(tab) == "Takes 28 days · lasts 1 year"
}
