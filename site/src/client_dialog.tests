import test_tabs { BrowserTab, css }
import ./helpers { bundle_of, day, office_paper }
import ./paper_fields { first_paper, substitute }
import ./papers { Paper }
import ./visits {
  choose_from_menu, mistakes, open_client, start_copying, verdict, visit, visit_with,
}

with test_tabs

const copy_details = "Also copy notes and first days to apply"

test "a new client needs a name, and starts with nothing ready" {
  tab = visit()
  tab.click("New client")
  tab.type("Name", "  ")
  tab.click("Save")
  expect mistakes(tab) == ["Enter the client’s name."]
  tab.type("Name", "Samira Noor")
  tab.click("Save")
  tab.reload()
  expect tab.texts(css("h1")) == ["Samira Noor"]
  expect verdict(tab)[..2] == ["New", "Nothing to plan yet"]
  tab.click("Plan to print")
  expect tab.is_visible("There are no papers in your plan yet.")
}

test "another client's requirements are copied without their progress, marks or deadline" {
  tab = visit()
  start_copying(tab, "Samira Noor", from: "Dawit Tesfay")
  tab.click("Save")
  expect tab.texts(css(".tray h2"))[..2] == ["Needed 3", "Applied for 0"]
  expect verdict(tab)[1] == "Aim to submit on 10 May 2027"
  expect tab.texts(css("button.dates")) == ["Submit as soon as possible · 30 days to spare"]
}

test "the coach's details reach the printed plan, and the next client's form" {
  tab = visit()
  choose_from_menu(tab, "Amal Haddad", "Edit details…")
  tab.type("Your name and number, for the printed plan", "Jo, 555 0100")
  tab.type("Currency sign", "€")
  tab.click("Save")
  tab.click("Plan to print")
  expect tab.is_visible("Your coach: Jo, 555 0100") and tab.is_visible("It costs €45.")
  tab.click("New client")
  expect tab.value("Currency sign") == "€" and tab.value("Name") == ""
}

test "a client's profession and recipient are saved as typed" {
  tab = visit()
  choose_from_menu(tab, "Amal Haddad", "Edit details…")
  tab.type("Profession", "Surveyor")
  tab.type("Who gets the bundle", "the Land Office")
  tab.click("Save")
  tab.click("Plan to print")
  expect tab.is_visible("Surveyor") and tab.is_visible("Send your papers to the Land Office")
}

const samiras_details: List<Text> = [
  "2027-09-21",
  "Your case number is 4471.",
  "2027-06-01",
  "Ask for Mr Okafor.",
]

fn visit_samira() -> BrowserTab {
  var check = office_paper("Police check", 3, months: 3)
  check.terms.cost = 45
  check.terms.note = "Your case number is 4471."
  check.terms.opens = day("2027-09-21")
  var prints = Paper { ..office_paper("Fingerprint check", 6, months: 6), id: 2 }
  prints.terms.note = "Ask for Mr Okafor."
  prints.terms.opens = day("2027-06-01")
  var bundle = bundle_of([check])
  bundle.requirements[0].substitutes = [prints]
  visit_with(bundle, "2027-03-05")
}

// The first day to apply and the note, of the paper and then of its substitute.
fn personal_details(tab: BrowserTab) -> List<Text> {
  choose_from_menu(tab, "Police check", "Edit…")
  var details = List<Text>()
  for group in [first_paper, substitute(1)] {
    details.push(tab.value(group.first_day()))
    details.push(tab.value(group.note()))
  }

  tab.click("Cancel")
  details
}

test "one client's case number and first day to apply don't reach another" {
  tab = visit_samira()
  start_copying(tab, "Omar Aziz")
  tab.click("Save")
  expect verdict(tab)[1] == "Aim to submit on 26 March 2027"
  expect personal_details(tab) == ["", "", "", ""]
  tab.click("Plan to print")
  expect tab.is_visible("You still need to pay $45.") and not tab.screen().contains("4471")

  open_client(tab, "Samira Noor")
  expect personal_details(tab) == samiras_details
  tab.click("Plan to print")
  expect tab.screen().contains("4471")
}

test "ticking the box copies the notes and first days to apply, for that client alone" {
  tab = visit_samira()
  start_copying(tab, "Omar Aziz")
  tab.click(copy_details)
  tab.click("Save")
  expect tab.texts(css("h1")) == ["Omar Aziz"]
  expect verdict(tab)[1] == "Aim to submit on 12 October 2027"
  expect personal_details(tab) == samiras_details
  open_client(tab, "Samira Noor")
  expect personal_details(tab) == samiras_details

  start_copying(tab, "Lina Aziz")
  expect not tab.is_checked(copy_details)
  tab.click("Save")
  expect personal_details(tab) == ["", "", "", ""]
}

test "the box is offered only when copying, and starts unticked each time" {
  tab = visit()
  tab.click("New client")
  expect not tab.is_visible(copy_details)
  for name in ["Amal Haddad", "Olena Kovalenko"] {
    tab.type("Start with", "The same requirements as {name}")
    expect not tab.is_checked(copy_details)
    tab.click(copy_details)
    expect tab.is_visible(copy_details) and tab.is_checked(copy_details)
  }

  tab.type("Start with", "An empty board")
  expect not tab.is_visible(copy_details)
  tab.type("Start with", "The same requirements as Olena Kovalenko")
  expect not tab.is_checked(copy_details)

  tab.click(copy_details)
  tab.click("Cancel")
  tab.click("New client")
  tab.type("Start with", "The same requirements as Olena Kovalenko")
  expect not tab.is_checked(copy_details)
}
