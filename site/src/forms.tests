import test_tabs { css, open_tab }
import ./visits { choose_from_menu, column, verdict, visit }

with test_tabs

test "a form that was left open doesn't erase a deadline from another tab" {
  (tab, other) = (visit(), open_tab("/"))
  tab.click(css("button.dates"))
  other.click(css("button.dates"))
  other.type("Deadline", "2027-06-01")
  other.click("Save")
  tab.type("Days to spare", "10")
  tab.click("Save")
  expect tab.texts(css("button.dates"))
    == ["Submit as soon as possible · deadline 1 Jun 2027 · 10 days to spare"]
  expect verdict(tab)[0] == "No window"
}

test "a form that was left open doesn't revive a paper that another tab found had run out" {
  (tab, other) = (visit(), open_tab("/"))
  tab.click("Mark submitted: English test")
  choose_from_menu(other, "English test", "Correct its dates")
  other.type("Last valid day", "2027-07-04")
  other.click("Save")
  tab.click("Move to Submitted")
  expect column(tab, :submitted)[..3]
    == ["English test", "Submitted 1 Mar 2027", "Valid until 4 Jul 2027"]
}

test "a form that was left open doesn't delete a substitute from another tab" {
  (tab, other) = (visit(), open_tab("/"))
  choose_from_menu(tab, "Police check", "Edit…")
  choose_from_menu(other, "Police check", "Edit…")
  other.click("Add an acceptable substitute")
  other.type(css(".substitute-2 [aria-label=Name]"), "Court record")
  other.type(css(".substitute-2 [aria-label=Wait]"), "2")
  other.type(css(".substitute-2 [aria-label=Lifespan]"), "6")
  other.click("Save")
  tab.click("Save")
  choose_from_menu(tab, "Police check", "Substitutes…")
  expect tab.texts(css("dialog .offers strong")) == ["Fingerprint check", "Court record"]
}
