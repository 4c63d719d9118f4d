import test_tabs { css, wait }
import ./visits { column, open_client, visit }

with test_tabs

test "each card is in its column, with its dates" {
  tab = visit()
  expect tab.texts(css(".tray h2")) == ["Needed 2", "Applied for 1", "Held 2", "Submitted 1"]
  expect column(tab, :needed)
    == ["Police check", "Delay until 14 Apr 2027", "Letter from former employer", "Apply today"]
  expect column(tab, :applied)
    == ["Credential evaluation", "Applied for 15 Feb 2027", "Due 5 Jul 2027"]
  expect column(tab, :held)
    == ["English test", "Valid until 17 Aug 2027", "Translated diploma", "Never runs out"]
  expect column(tab, :submitted)[1..] == ["Submitted 22 Feb 2027", "Valid until 7 Feb 2028"]
  expect tab.texts(css(".tray .cost")) == ["$45", "$0", "$350", "$255", "$120", "$15"]
  expect tab.texts(css(".tray.stage-held .terms"))
    == ["Takes 4 weeks · lasts 24 months", "Takes 2 weeks · no expiry"]
}

test "only the cards whose dates conflict are marked" {
  tab = visit()
  open_client(tab, "Olena Kovalenko")
  expect tab.texts(css(".troubled h3")) == ["Credential evaluation", "Police check"]
  expect column(tab, :needed) == ["Medical certificate", "No date until there’s a plan"]
}
