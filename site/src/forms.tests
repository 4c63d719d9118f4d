import test_tabs { BrowserTab, css, open_tab }
import ./visits { choose_from_menu, column, verdict, visit }

with test_tabs

type Editor = dates | profile | requirement | application | submission

fn open(tab: BrowserTab, editor: Editor) {
  match editor {
    :dates => tab.click(css("button.dates"))
    :profile => choose_from_menu(tab, "Amal Haddad", "Edit details…")
    :requirement => choose_from_menu(tab, "Police check", "Edit…")
    :application => choose_from_menu(tab, "Credential evaluation", "Correct its dates")
    :submission => choose_from_menu(tab, "Certified copy of residence card", "Correct its dates")
  }
}

// A new value for each field, apart from the names by which the forms are opened.
fn entries_for(editor: Editor) -> List<(Text, Text)> {
  match editor {
    :dates => [
      ("Submission date", "2027-07-12"),
      ("Deadline", "2027-07-20"),
      ("Days to spare", "7"),
    ]
    :profile => [
      ("Profession", "Surveyor"),
      ("Who gets the bundle", "the Land Office"),
      ("Your name and number, for the printed plan", "Jo"),
      ("Currency sign", "€"),
    ]
    :requirement => [
      ("What is required", "Conduct"),
      (css(".substitute-1 [aria-label=Name]"), "Prints"),
    ]
      + paper_entries(".first-paper")
      + paper_entries(".substitute-1")
    :application => [("Applied on", "2027-02-10"), ("Promised for", "2027-07-01")]
    :submission => [
      ("Submitted on", "2027-02-25"),
      ("Issued on", "2027-02-01"),
      ("Last valid day", "2027-12-01"),
    ]
  }
}

fn paper_entries(group: Str) -> List<(Text, Text)> {
  [
    (css("{group} [aria-label=Cost]"), "12.25"),
    (css("{group} [aria-label=Wait]"), "9"),
    (css("{group} [aria-label='Unit of the wait']"), "days"),
    (css("{group} [aria-label=Lifespan]"), "2"),
    (css("{group} [aria-label='Unit of the lifespan']"), "years"),
    (css("{group} [type=date]"), "2027-04-01"),
    (css("{group} .whole input"), "Online."),
  ]
}

test "two tabs that fill in different fields of any form both keep what they typed" {
  set_time_limit(120s)
  editor = each(Editor.all)
  tabs = [visit(), open_tab("/")]
  for tab in tabs { open(tab, editor) }
  entries = entries_for(editor)
  for at, (field, text) in entries { tabs[at % 2].type(field, text) }

  (first, last) = each((tabs[0], tabs[1]), (tabs[1], tabs[0]))
  first.click("Save")

  // A form may stop once, to show what has changed under it.
  last.click("Save")
  if last.count(css("dialog")) > 0 { last.click("Save") }

  open(first, editor)
  expect entries.map(((field, _)) => first.value(field)) == entries.map(((_, text)) => text)
}

test "a form that was left open doesn't erase a deadline from another tab" {
  (tab, other) = (visit(), open_tab("/"))
  tab.click(css("button.dates"))
  other.click(css("button.dates"))
  other.type("Deadline", "2027-06-01")
  other.click("Save")
  tab.type("Days to spare", "10")
  tab.click("Save")
  expect tab.texts(css("button.dates"))
    == ["Submit as soon as possible · deadline 1 Jun 2027 · 10 days to spare"]
  expect verdict(tab)[0] == "No window"
}

test "a form that was left open doesn't revive a paper that another tab found had run out" {
  (tab, other) = (visit(), open_tab("/"))
  tab.click("Mark submitted: English test")
  choose_from_menu(other, "English test", "Correct its dates")
  other.type("Last valid day", "2027-07-04")
  other.click("Save")
  tab.click("Move to Submitted")
  expect column(tab, :submitted)[..3]
    == ["English test", "Submitted 1 Mar 2027", "Valid until 4 Jul 2027"]
}

test "a form that was left open doesn't delete a substitute from another tab" {
  (tab, other) = (visit(), open_tab("/"))
  choose_from_menu(tab, "Police check", "Edit…")
  choose_from_menu(other, "Police check", "Edit…")
  other.click("Add an acceptable substitute")
  other.type(css(".substitute-2 [aria-label=Name]"), "Court record")
  other.type(css(".substitute-2 [aria-label=Wait]"), "2")
  other.type(css(".substitute-2 [aria-label=Lifespan]"), "6")
  other.click("Save")
  tab.click("Save")
  choose_from_menu(tab, "Police check", "Substitutes…")
  expect tab.texts(css("dialog .offers strong")) == ["Fingerprint check", "Court record"]
}
