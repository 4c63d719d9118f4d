// What a tab, and any form that's open in it, does when another tab saves. Two subjects have files
// of their own: the move form in two_tabs_moves.tests, and waits and lifespans in
// two_tabs_lengths.tests.
import test_tabs { BrowserTab, css, open_tab }
import ./editors { Editor, entries_for, open_editor }
import ./helpers { linked_bundle }
import ./paper_fields { first_paper, substitute }
import ./visits {
  choose_from_menu, column, mistakes, move_card, saved_bundle, set_dates, verdict, visit,
  visit_with,
}

with test_tabs

test "two tabs keep each other's changes, and Undo can't erase the other's" {
  first = visit()
  second = open_tab("/")
  move_card(first, "Letter from former employer", :applied)
  expect first.is_enabled("Undo")
  move_card(second, "English test", :submitted)
  expect first.is_disabled("Undo")
  expect first.texts(css(".tray h2")) == ["Needed 1", "Applied for 2", "Held 1", "Submitted 2"]
}

test "a form closes if another tab deletes its client" {
  first = visit()
  second = open_tab("/")
  first.click("Mark applied: Police check")
  choose_from_menu(second, "Amal Haddad", "Delete the client…")
  second.click("Delete")
  expect first.texts(css("h1")) == ["Olena Kovalenko"] and first.count(css("dialog")) == 0
}

test "a new client's form stays open when another tab deletes someone else" {
  (tab, other) = (visit(), open_tab("/"))
  tab.click("New client")
  tab.type("Name", "Samira Noor")
  choose_from_menu(other, "Amal Haddad", "Delete the client…")
  other.click("Delete")
  tab.click("Save")
  expect tab.texts(css("nav strong")) == ["Olena Kovalenko", "Dawit Tesfay", "Samira Noor"]
}

// A form that has been typed in stops once, to show what has changed under it.
fn save_after_looking(tab: BrowserTab) {
  tab.click("Save")
  expect tab.has_text(css("dialog"), "this has changed since you opened it")
  tab.click("Save")
}

test "two tabs that fill in different fields of any form both keep what they typed" {
  set_time_limit(120s)
  editor = each(Editor.all)
  tabs = [visit(), open_tab("/")]
  for tab in tabs { open_editor(tab, editor) }
  entries = entries_for(editor)

  // The tabs take turns, but a unit is one field with the number before it.
  var turn = 1
  for (field, text) in entries {
    if not field.contains("Unit of") { turn = 1 - turn }
    tabs[turn].type(field, text)
  }

  (first, last) = each((tabs[0], tabs[1]), (tabs[1], tabs[0]))
  first.click("Save")
  save_after_looking(last)

  open_editor(first, editor)
  expect entries.map(((field, _)) => first.value(field)) == entries.map(((_, text)) => text)
}

test "if two tabs change the same field, the coach is asked which to keep" {
  (tab, other) = (visit(), open_tab("/"))
  for (one, deadline) in [(tab, "2027-08-01"), (other, "2027-06-01")] {
    open_editor(one, :dates)
    one.type("Deadline", deadline)
  }

  other.click("Save")
  tab.click("Save")
  expect verdict(other)[0] == "No window"
  (answer, kept) = each(("Keep mine", "1 Aug"), ("Use theirs", "1 Jun"))
  tab.click(answer)
  tab.click("Save")
  expect other.has_text(css("button.dates"), "deadline {kept} 2027")
}

test "a form that was left open doesn't erase a deadline from another tab" {
  (tab, other) = (visit(), open_tab("/"))
  tab.click(css("button.dates"))
  set_dates(other, "Deadline", "2027-06-01")
  tab.type("Days to spare", "10")
  tab.click("Save")
  expect tab.texts(css("button.dates"))
    == ["Submit as soon as possible · deadline 1 Jun 2027 · 10 days to spare"]
  expect verdict(tab)[0] == "No window"
}

test "a form that was left open doesn't delete a substitute from another tab" {
  (tab, other) = (visit(), open_tab("/"))
  choose_from_menu(tab, "Police check", "Edit…")
  choose_from_menu(other, "Police check", "Edit…")
  other.click("Add an acceptable substitute")
  other.type(substitute(2).field("Name"), "Court record")
  other.type(substitute(2).field("Wait"), "2")
  other.type(substitute(2).field("Lifespan"), "6")
  other.click("Save")
  tab.click("Save")
  choose_from_menu(tab, "Police check", "Substitutes…")
  expect tab.texts(css("dialog .offers strong")) == ["Fingerprint check", "Court record"]
}

test "a form that was left open doesn't untick a box for weekdays from another tab" {
  (tab, other) = (visit(), open_tab("/"))
  (wait_field, box) = (first_paper.field("Wait"), first_paper.weekdays_box())
  for one in [tab, other] { open_editor(one, :requirement) }
  tab.type(wait_field, "5")
  other.click(box)
  other.click("Save")
  save_after_looking(tab)
  open_editor(other, :requirement)
  expect other.is_checked(box) and other.value(wait_field) == "5"
}

test "what's typed for a paper stays with it when another tab chooses a substitute" {
  (tab, other) = (visit(), open_tab("/"))
  open_editor(tab, :requirement)
  tab.type(first_paper.field("Wait"), "9")
  tab.type(substitute(1).field("Cost"), "77")
  choose_from_menu(other, "Police check", "Substitutes…")
  other.click("Use this: Fingerprint check")
  save_after_looking(tab)
  expect tab.texts(css(".stage-needed :is(.cost, h3, .terms)"))[..3]
    == ["$77", "Fingerprint check", "Takes 6 weeks · lasts 6 months"]
  choose_from_menu(tab, "Fingerprint check", "Substitutes…")
  expect tab.texts(css("dialog .offers :is(strong, small)"))
    == ["Police check", "Takes 9 weeks · lasts 3 months · $45"]
}

test "a substitute that's being entered is saved beside another tab's edit" {
  (tab, other) = (visit(), open_tab("/"))
  choose_from_menu(tab, "Police check", "Substitutes…")
  tab.click("Enter a substitute")
  expect tab.is_focused(substitute(2).field("Name"))
  tab.type(substitute(2).field("Name"), "Court record")
  open_editor(other, :requirement)
  other.click("Remove substitute 1")
  other.click("Save")
  tab.type(substitute(1).field("Wait"), "2")
  tab.type(substitute(1).field("Lifespan"), "6")
  save_after_looking(tab)
  choose_from_menu(tab, "Police check", "Substitutes…")
  expect tab.texts(css("dialog .offers strong")) == ["Court record"]
}

test "an edit doesn't undo a move that another tab made meanwhile" {
  tab = visit()
  choose_from_menu(tab, "Credential evaluation", "Edit…")
  tab.type("Name", "Degree report")
  move_card(open_tab("/"), "Credential evaluation", :held)
  tab.click("Save")
  expect column(tab, :held)[0] == "Degree report"
}

test "two tabs can't each save half of a loop" {
  (tab, other) = (visit_with(linked_bundle()), open_tab("/"))
  choose_from_menu(tab, "Translation", "Edit…")
  tab.click(first_paper.needs_box("Police check"))
  choose_from_menu(other, "Police check", "Edit…")
  other.click(first_paper.needs_box("Evaluation"))
  other.click("Save")
  tab.click("Save")
  expect mistakes(tab) == [
    "That would make a loop: Translation needs Police check, which needs Evaluation, which needs Translation.",
  ]
}

test "an open form doesn't save a link to a requirement that another tab has deleted" {
  (tab, other) = (visit_with(linked_bundle()), open_tab("/"))
  choose_from_menu(tab, "Police check", "Edit…")
  tab.click(first_paper.needs_box("Translation"))
  tab.click(first_paper.needs_box("Evaluation"))
  choose_from_menu(other, "Translation", "Delete the requirement")
  tab.click("Save")
  expect saved_bundle(tab).papers().map(it => it.terms.needs) == [[], [2]]
}
