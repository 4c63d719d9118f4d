import test_tabs { css }
import ./visits { choose_from_menu, mistakes, verdict, visit }

with test_tabs

test "a new client needs a name, and starts with nothing ready" {
  tab = visit()
  tab.click("New client")
  tab.type("Name", "  ")
  tab.click("Save")
  expect mistakes(tab) == ["Enter the client’s name."]
  tab.type("Name", "Samira Noor")
  tab.click("Save")
  tab.reload()
  expect tab.texts(css("h1")) == ["Samira Noor"]
  expect verdict(tab)[..2] == ["New", "Nothing to plan yet"]
  tab.click("Plan to print")
  expect tab.is_visible("There are no papers in your plan yet.")
}

test "another client's requirements are copied without their progress, marks or deadline" {
  tab = visit()
  tab.click("New client")
  tab.type("Name", "Samira Noor")
  tab.type("Start with", "The same requirements as Dawit Tesfay")
  tab.click("Save")
  expect tab.texts(css(".tray h2"))[..2] == ["Needed 3", "Applied for 0"]
  expect verdict(tab)[1] == "Aim to submit on 10 May 2027"
  expect tab.texts(css("button.dates")) == ["Submit as soon as possible · 30 days to spare"]
}

test "the coach's details reach the printed plan, and the next client's form" {
  tab = visit()
  choose_from_menu(tab, "Amal Haddad", "Edit details…")
  tab.type("Your name and number, for the printed plan", "Jo, 555 0100")
  tab.type("Currency sign", "€")
  tab.click("Save")
  tab.click("Plan to print")
  expect tab.is_visible("Your coach: Jo, 555 0100") and tab.is_visible("It costs €45.")
  tab.click("New client")
  expect tab.value("Currency sign") == "€" and tab.value("Name") == ""
}

test "a client's profession and recipient are saved as typed" {
  tab = visit()
  choose_from_menu(tab, "Amal Haddad", "Edit details…")
  tab.type("Profession", "Surveyor")
  tab.type("Who gets the bundle", "the Land Office")
  tab.click("Save")
  tab.click("Plan to print")
  expect tab.is_visible("Surveyor") and tab.is_visible("Send your papers to the Land Office")
}
