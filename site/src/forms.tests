import test_tabs { BrowserTab, css, open_tab }
import ./paper_fields { PaperGroup, first_paper, substitute }
import ./visits { choose_from_menu, column, set_dates, verdict, visit }

with test_tabs

type Editor = dates | profile | requirement | application | submission

fn open(tab: BrowserTab, editor: Editor) {
  match editor {
    :dates => tab.click(css("button.dates"))
    :profile => choose_from_menu(tab, "Amal Haddad", "Edit details…")
    :requirement => choose_from_menu(tab, "Police check", "Edit…")
    :application => choose_from_menu(tab, "Credential evaluation", "Correct its dates")
    :submission => choose_from_menu(tab, "Certified copy of residence card", "Correct its dates")
  }
}

// A new value for each field, apart from the names by which the forms are opened.
fn entries_for(editor: Editor) -> List<(Text, Text)> {
  match editor {
    :dates => [
      ("Submission date", "2027-07-12"),
      ("Deadline", "2027-07-20"),
      ("Days to spare", "7"),
    ]
    :profile => [
      ("Profession", "Surveyor"),
      ("Who gets the bundle", "the Land Office"),
      ("Your name and number, for the printed plan", "Jo"),
      ("Currency sign", "€"),
    ]
    :requirement => [("What is required", "Conduct"), (substitute(1).field("Name"), "Prints")]
      + paper_entries(first_paper)
      + paper_entries(substitute(1))
    :application => [("Applied on", "2027-02-10"), ("Promised for", "2027-07-01")]
    :submission => [
      ("Submitted on", "2027-02-25"),
      ("Issued on", "2027-02-01"),
      ("Last valid day", "2027-12-01"),
    ]
  }
}

fn paper_entries(group: PaperGroup) -> List<(Text, Text)> {
  [
    (group.field("Cost"), "12.25"),
    (group.field("Wait"), "9"),
    (group.field("Unit of the wait"), "days"),
    (group.field("Lifespan"), "2"),
    (group.field("Unit of the lifespan"), "years"),
    (group.first_day(), "2027-04-01"),
    (group.note(), "Online."),
  ]
}

// A form that has been typed in stops once, to show what has changed under it.
fn save_after_looking(tab: BrowserTab) {
  tab.click("Save")
  expect tab.has_text(css("dialog"), "this has changed since you opened it")
  tab.click("Save")
}

test "two tabs that fill in different fields of any form both keep what they typed" {
  set_time_limit(120s)
  editor = each(Editor.all)
  tabs = [visit(), open_tab("/")]
  for tab in tabs { open(tab, editor) }
  entries = entries_for(editor)

  // The tabs take turns, but a unit is one field with the number before it.
  var turn = 1
  for (field, text) in entries {
    if not field.contains("Unit of") { turn = 1 - turn }
    tabs[turn].type(field, text)
  }

  (first, last) = each((tabs[0], tabs[1]), (tabs[1], tabs[0]))
  first.click("Save")
  save_after_looking(last)

  open(first, editor)
  expect entries.map(((field, _)) => first.value(field)) == entries.map(((_, text)) => text)
}

test "a form that was left open doesn't erase a deadline from another tab" {
  (tab, other) = (visit(), open_tab("/"))
  tab.click(css("button.dates"))
  set_dates(other, "Deadline", "2027-06-01")
  tab.type("Days to spare", "10")
  tab.click("Save")
  expect tab.texts(css("button.dates"))
    == ["Submit as soon as possible · deadline 1 Jun 2027 · 10 days to spare"]
  expect verdict(tab)[0] == "No window"
}

test "a form that was left open doesn't revive a paper that another tab found had run out" {
  (tab, other) = (visit(), open_tab("/"))
  tab.click("Mark submitted: English test")
  choose_from_menu(other, "English test", "Correct its dates")
  other.type("Last valid day", "2027-07-04")
  other.click("Save")
  tab.click("Move to Submitted")
  expect column(tab, :submitted)[..3]
    == ["English test", "Submitted 1 Mar 2027", "Valid until 4 Jul 2027"]
}

test "a form that was left open doesn't delete a substitute from another tab" {
  (tab, other) = (visit(), open_tab("/"))
  choose_from_menu(tab, "Police check", "Edit…")
  choose_from_menu(other, "Police check", "Edit…")
  other.click("Add an acceptable substitute")
  other.type(substitute(2).field("Name"), "Court record")
  other.type(substitute(2).field("Wait"), "2")
  other.type(substitute(2).field("Lifespan"), "6")
  other.click("Save")
  tab.click("Save")
  choose_from_menu(tab, "Police check", "Substitutes…")
  expect tab.texts(css("dialog .offers strong")) == ["Fingerprint check", "Court record"]
}

test "a form that was left open doesn't untick a box for weekdays from another tab" {
  (tab, other) = (visit(), open_tab("/"))
  (wait_field, box) = (first_paper.field("Wait"), first_paper.weekdays_box())
  for one in [tab, other] { open(one, :requirement) }
  tab.type(wait_field, "5")
  other.click(box)
  other.click("Save")
  save_after_looking(tab)
  open(other, :requirement)
  expect other.is_checked(box) and other.value(wait_field) == "5"
}

test "if two tabs change the same field, the coach is asked which to keep" {
  (tab, other) = (visit(), open_tab("/"))
  for (one, deadline) in [(tab, "2027-08-01"), (other, "2027-06-01")] {
    open(one, :dates)
    one.type("Deadline", deadline)
  }

  other.click("Save")
  tab.click("Save")
  expect verdict(other)[0] == "No window"
  (answer, kept) = each(("Keep mine", "1 Aug"), ("Use theirs", "1 Jun"))
  tab.click(answer)
  tab.click("Save")
  expect other.has_text(css("button.dates"), "deadline {kept} 2027")
}

test "what's typed for a paper stays with it when another tab chooses a substitute" {
  (tab, other) = (visit(), open_tab("/"))
  open(tab, :requirement)
  tab.type(first_paper.field("Wait"), "9")
  tab.type(substitute(1).field("Cost"), "77")
  choose_from_menu(other, "Police check", "Substitutes…")
  other.click("Use this: Fingerprint check")
  save_after_looking(tab)
  expect tab.texts(css(".stage-needed :is(.cost, h3, .terms)"))[..3]
    == ["$77", "Fingerprint check", "Takes 6 weeks · lasts 6 months"]
  choose_from_menu(tab, "Fingerprint check", "Substitutes…")
  expect tab.texts(css("dialog .offers :is(strong, small)"))
    == ["Police check", "Takes 9 weeks · lasts 3 months · $45"]
}

test "a substitute that's being entered is saved beside another tab's edit" {
  (tab, other) = (visit(), open_tab("/"))
  choose_from_menu(tab, "Police check", "Substitutes…")
  tab.click("Enter a substitute")
  expect tab.is_focused(substitute(2).field("Name"))
  tab.type(substitute(2).field("Name"), "Court record")
  open(other, :requirement)
  other.click("Remove substitute 1")
  other.click("Save")
  tab.type(substitute(1).field("Wait"), "2")
  tab.type(substitute(1).field("Lifespan"), "6")
  save_after_looking(tab)
  choose_from_menu(tab, "Police check", "Substitutes…")
  expect tab.texts(css("dialog .offers strong")) == ["Court record"]
}

test "a half-filled requirement isn't lost to a reload without a question" {
  tab = visit()
  tab.click("Add a requirement")
  tab.type("What is required", "Medical")
  tab.reload()
  expect tab.browser_messages() == ["Leave site?"]
}

test "a new client's form stays open when another tab deletes someone else" {
  (tab, other) = (visit(), open_tab("/"))
  tab.click("New client")
  tab.type("Name", "Samira Noor")
  choose_from_menu(other, "Amal Haddad", "Delete the client…")
  other.click("Delete")
  tab.click("Save")
  expect tab.texts(css("nav strong")) == ["Olena Kovalenko", "Dawit Tesfay", "Samira Noor"]
}

// Reloads, and says whether the browser asked first.
fn asks_at_reload(tab: BrowserTab) -> Bool {
  earlier = tab.browser_messages().size
  tab.reload()
  tab.browser_messages().size > earlier
}

test "any form asks before a reload just while it has something to lose" {
  set_time_limit(120s)
  tab = visit()
  for editor in Editor.all {
    (field, text) = entries_for(editor)[0]
    open(tab, editor)
    expect not asks_at_reload(tab)
    open(tab, editor)
    tab.type(field, text)
    expect asks_at_reload(tab)
    open(tab, editor)
    tab.type(field, text)
    tab.click("Save")
    expect not asks_at_reload(tab)
  }

  for button in ["New client", "Add a requirement"] {
    tab.click(button)
    expect not asks_at_reload(tab)
    tab.click(button)
    tab.type("Name", "Noor")
    expect asks_at_reload(tab)
  }
}
