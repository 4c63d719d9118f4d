import test_tabs { css }
import ./helpers { paper, titled_bundle }
import ./visits { choose_from_menu, visit_with }

with test_tabs

test "a number that doesn't fit stays in its field, with its message" {
  tab = visit_with(titled_bundle([paper("Check", lasts: 10)]))
  choose_from_menu(tab, "Check", "Edit…")
  (field, typed, least) = each(("Wait", "1000", 0), ("Lifespan", "0", 1))
  tab.type(field, typed)
  tab.click("Save")
  expect tab.texts(css(".field-error")) == ["Enter a whole number from {least} to 999."]
  expect tab.value(field) == typed and tab.is_focused(field)
}
