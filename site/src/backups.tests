import test_tabs { css, open_tab }
import ./visits { choose_file, choose_from_menu, column, move_card, open_client, visit }

with test_tabs

test "a backup carries clients to another browser, and leaves that one's own" {
  office = visit()
  move_card(office, "Letter from former employer", :applied)
  office.click("Back up")
  file = office.downloads()[0]
  expect file.name == "clients-2027-03-01.json"

  laptop = open_tab("/", browser: "laptop")
  laptop.click("New client")
  laptop.type("Name", "Samira Noor")
  laptop.click("Save")
  choose_file(laptop, file.text())
  laptop.click("Restore them")
  expect laptop.texts(css("nav strong"))
    == ["Amal Haddad", "Olena Kovalenko", "Dawit Tesfay", "Samira Noor"]
  open_client(laptop, "Amal Haddad")
  expect column(laptop, :applied) == column(office, :applied)
}

test "a file that isn't a sound backup changes nothing" {
  tab = visit()
  tab.click("Back up")
  sound = tab.downloads()[0].text()
  choose_file(tab, each("", `{}`, sound[..200], sound.replace(`"id":1,`, `"id":0,`)))
  expect tab.has_text(css(".toast"), "isn’t a backup")
  expect tab.stored(:local, "caseload") is none
}

test "a real client who began as an example isn't replaced by a backup's example" {
  tab = visit()
  tab.click("Back up")
  open_client(tab, "Olena Kovalenko")
  choose_from_menu(tab, "Olena Kovalenko", "Edit details…")
  tab.type("Name", "Samira Noor")
  tab.click("Save")
  choose_file(tab, tab.downloads()[0].text())
  tab.click("Restore them")
  expect tab.texts(css("h1")) == ["Samira Noor"] and tab.count(css("nav strong")) == 4
}

test "nothing is restored until the coach says yes" {
  tab = visit()
  tab.click("Back up")
  move_card(tab, "Credential evaluation", :held)
  choose_file(tab, tab.downloads()[0].text())
  (answer, awaited) = each(("Cancel", 0), ("Restore them", 1))
  tab.click(answer)
  expect tab.count(css(".stage-applied h3")) == awaited
}

test "clients that can't be read are backed up, and not the examples that show in their place" {
  tab = visit()
  tab.store(:local, "caseload", `{"clients":[{"id":7,"profile":{"name":"Samira Noor"`)
  tab.click("Back up")
  expect tab.downloads()[0].text().contains("Samira Noor")
}

test "a backup has all that the browser has saved, whether or not it can be read" {
  tab = visit()
  tab.click("Mark applied: Police check")
  tab.click("Move to Applied for")
  sound = tab.stored(:local, "caseload") else panic("the move was saved")
  saved = each(
    sound,
    sound[..sound.size - 1],
    sound.replace(`"spare_days":30`, `"spare_days":400`),
    sound.replace(`"weeks"`, `"fortnights"`),
  )
  tab.store(:local, "caseload", saved)
  expect (tab.count(css("main .alert")) == 0) == (saved == sound)
  tab.click("Back up")
  expect tab.downloads()[0].text() == saved
}
