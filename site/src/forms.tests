// A reload would lose what's typed in a form, so the browser asks first.
import test_tabs { BrowserTab }
import ./editors { Editor, entries_for, open_editor }
import ./visits { visit }

with test_tabs

test "a half-filled requirement isn't lost to a reload without a question" {
  tab = visit()
  tab.click("Add a requirement")
  tab.type("What is required", "Medical")
  tab.reload()
  expect tab.browser_messages() == ["Leave site?"]
}

// Reloads, and says whether the browser asked first.
fn asks_at_reload(tab: BrowserTab) -> Bool {
  earlier = tab.browser_messages().size
  tab.reload()
  tab.browser_messages().size > earlier
}

test "any form asks before a reload just while it has something to lose" {
  set_time_limit(120s)
  tab = visit()
  for editor in Editor.all {
    (field, text) = entries_for(editor)[0]
    open_editor(tab, editor)
    expect not asks_at_reload(tab)
    open_editor(tab, editor)
    tab.type(field, text)
    expect asks_at_reload(tab)
    open_editor(tab, editor)
    tab.type(field, text)
    tab.click("Save")
    expect not asks_at_reload(tab)
  }

  for button in ["New client", "Add a requirement"] {
    tab.click(button)
    expect not asks_at_reload(tab)
    tab.click(button)
    tab.type("Name", "Noor")
    expect asks_at_reload(tab)
  }
}
