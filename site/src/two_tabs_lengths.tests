// A wait or a lifespan that two tabs edit at once.
import test_tabs { BrowserTab, css, open_tab }
import ./bundles { Bundle }
import ./days { Lifespan, LifespanUnit, Wait, WaitUnit }
import ./helpers { day, held, paper, titled_bundle }
import ./paper_fields { PaperGroup, first_paper, substitute }
import ./visits { choose_from_menu, column, save_elsewhere, saved_bundle, verdict, visit_with }

with test_tabs

const june_1 = day("2026-06-01")

// Both tabs have the form for a police check that takes 21 days and lasts 3 months.
fn edit_in_two_tabs() -> (BrowserTab, BrowserTab) {
  var check = paper("Police check", wait: 21, progress: held(june_1))
  check.terms.lifespan = Lifespan { count: 3, unit: :months }
  tab = visit_with(titled_bundle([check, paper("Diploma", progress: held(june_1))]))
  other = open_tab("/")
  for one in [tab, other] { choose_from_menu(one, "Police check", "Edit…") }
  (tab, other)
}

fn type_lifespan(tab: BrowserTab, count: Str, unit: Str) {
  tab.type("Lifespan", count)
  tab.type("Unit of the lifespan", unit)
}

// Saves the other tab and then this one, which has to ask just once, about `theirs`.
fn settle(tab: BrowserTab, other: BrowserTab, theirs: Str, answer: Str) {
  other.click("Save")
  tab.click("Save")
  expect tab.count("Keep mine") == 1 and tab.has_text(css("dialog"), "“{theirs}”")
  tab.click(answer)
  tab.click("Save")
}

fn terms(tab: BrowserTab) -> Text { tab.texts(css(".terms"))[0] }

test "keeping 6 months against 1 year doesn't call a paper that has run out ready" {
  (tab, other) = edit_in_two_tabs()
  type_lifespan(tab, "6", "months")
  type_lifespan(other, "1", "years")
  settle(tab, other, "1 year", "Keep mine")
  expect terms(tab) == "Takes 21 days · lasts 6 months" and verdict(tab)[0] == "No window"
  expect tab.texts(css(".problems p")) == ["Police check ran out on 30 November 2026."]
}

test "using their 1 year saves 1 year" {
  (tab, other) = edit_in_two_tabs()
  type_lifespan(tab, "6", "months")
  type_lifespan(other, "1", "years")
  settle(tab, other, "1 year", "Use theirs")
  expect terms(tab) == "Takes 21 days · lasts 1 year" and verdict(tab)[0] == "Ready"
  expect column(tab, :held)[1] == "Valid until 31 May 2027"
}

test "using their 6 months saves 6 months" {
  (tab, other) = edit_in_two_tabs()
  type_lifespan(tab, "1", "years")
  type_lifespan(other, "6", "months")
  settle(tab, other, "6 months", "Use theirs")
  expect terms(tab) == "Takes 21 days · lasts 6 months"
}

test "6 months can be kept against no expiry, or against a change of just the unit" {
  (tab, other) = edit_in_two_tabs()
  (unit, theirs) = each(("no expiry", "no expiry"), ("years", "3 years"))
  tab.type("Lifespan", "6")
  other.type("Unit of the lifespan", unit)
  settle(tab, other, theirs, "Keep mine")
  expect terms(tab) == "Takes 21 days · lasts 6 months"
}

test "a wait of 28 days can be kept against 5 weeks" {
  (tab, other) = edit_in_two_tabs()
  tab.type("Wait", "28")
  other.type("Wait", "5")
  other.type("Unit of the wait", "weeks")
  settle(tab, other, "5 weeks", "Keep mine")
  expect terms(tab) == "Takes 28 days · lasts 3 months"
}

test "one tab's wait and another's lifespan are both kept, with no choice to make" {
  (tab, other) = edit_in_two_tabs()
  tab.type("Wait", "28")
  type_lifespan(other, "1", "years")
  other.click("Save")
  tab.click("Save")
  expect tab.count("Keep mine") == 0
  tab.click("Save")
  expect terms(tab) == "Takes 28 days · lasts 1 year"
}

test "the same lifespan from both tabs needs no choice, however it was typed" {
  (tab, other) = edit_in_two_tabs()
  type_lifespan(tab, "01", "years")
  type_lifespan(other, "1", "years")
  other.click("Save")
  tab.click("Save")
  expect tab.count("Keep mine") == 0
  tab.click("Save")
  expect terms(tab) == "Takes 21 days · lasts 1 year"
}

data Lengths { wait: Wait, lifespan: Lifespan? }

fn lengths(wait: Int, wait_unit: WaitUnit, lifespan: Int, unit: LifespanUnit?) -> Lengths {
  Lengths {
    wait: Wait { count: wait, unit: wait_unit },
    lifespan: unit.map(it => Lifespan { count: lifespan, unit: it }),
  }
}

const at_first = lengths(21, :days, 3, :months)

// Each changes just the numbers, just the units, both or neither.
const my_edits = [
  lengths(28, :days, 6, :months),
  lengths(21, :weeks, 3, :years),
  lengths(28, :weeks, 6, :years),
  lengths(21, :days, 3, none),
]

const their_edits = [
  lengths(5, :days, 1, :months),
  lengths(21, :weeks, 3, :days),
  lengths(28, :weeks, 6, :years),
  lengths(5, :weeks, 3, none),
  lengths(28, :days, 3, :months),
]

fn bundle_with(given: Lengths, is_substitute: Bool) -> Bundle {
  var bundle = titled_bundle([paper("Check")])
  bundle.requirements[0].substitutes = [paper("Prints")]
  edit card = bundle.requirements[0]
  edit changed = if is_substitute { card.substitutes[0] } else { card.paper }
  changed.terms.wait = given.wait
  changed.terms.lifespan = given.lifespan
  bundle
}

fn clash<T: Equal>(first: T, mine: T, theirs: T) -> Bool {
  mine != first and theirs != first and mine != theirs
}

fn settled<T: Equal + Copy>(first: T, mine: T, theirs: T, answer: Str) -> T {
  if theirs == first or (mine != first and answer == "Keep mine") { mine } else { theirs }
}

fn type_lengths(tab: BrowserTab, group: PaperGroup, typed: Lengths) {
  tab.type(group.field("Wait"), "{typed.wait.count}")
  tab.type(group.field("Unit of the wait"), typed.wait.unit.name)
  if typed.lifespan is some(it) { tab.type(group.field("Lifespan"), "{it.count}") }
  tab.type(group.field("Unit of the lifespan"), typed.lifespan?.unit.name else "no expiry")
}

test "whatever two tabs change, the wait and the lifespan that are saved are each one tab's" {
  set_time_limit(240s)
  (group, is_substitute) = each((first_paper, false), (substitute(1), true))
  answer = each("Keep mine", "Use theirs")
  tab = visit_with(bundle_with(at_first, is_substitute))
  for mine in my_edits {
    for theirs in their_edits {
      save_elsewhere(tab, bundle_with(at_first, is_substitute))
      choose_from_menu(tab, "Check", "Edit…")
      type_lengths(tab, group, mine)
      save_elsewhere(tab, bundle_with(theirs, is_substitute))
      tab.click("Save")

      var questions = List<(Text, Text)>()
      if clash(at_first.wait, mine.wait, theirs.wait) {
        questions.push(("Wait", theirs.wait.text()))
      }

      if clash(at_first.lifespan, mine.lifespan, theirs.lifespan) {
        questions.push(("Lifespan", theirs.lifespan?.text() else "no expiry"))
      }

      expect tab.count(css(".length button")) == 2 * questions.size
      for (label, quoted) in questions {
        field = ".length:has([aria-label={label}])"
        expect tab.has_text(group.part(field), "“{quoted}”")
        tab.click(group.part("{field} button", text: answer))
      }

      tab.click("Save")
      kept = Lengths {
        wait: settled(at_first.wait, mine.wait, theirs.wait, answer),
        lifespan: settled(at_first.lifespan, mine.lifespan, theirs.lifespan, answer),
      }

      expect saved_bundle(tab) == bundle_with(kept, is_substitute)
    }
  }
}
