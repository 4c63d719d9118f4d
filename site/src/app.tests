import test_tabs { css, open_blank_tab }
import ./bundles { Dates }
import ./helpers { bundle_of, day, held, lost, paper }
import ./visits {
  choose_from_menu, column, come_back, move_card, open_client, verdict, visit, visit_with,
}

with test_tabs

// The evaluation was applied for on 15 February and takes 20 weeks. The police check has to last
// until 30 days after that, so it's to be issued on 5 May, which is three weeks from 14 April.
test "the first screen has a window, and says which application to delay" {
  tab = visit()
  expect verdict(tab) == [
    "Not ready yet",
    "Aim to submit on 5 July 2027",
    "Everything should be valid together from 5 July 2027 to 4 August 2027, which is 31 days.",
  ]
  expect tab.texts(css(".advice .verb")) == ["Apply for", "Delay"]
  expect tab.texts(css(".advice p")) == [
    "Letter from former employer today, and no later than 10 May 2027.",
    "Police check until 14 April 2027, and no later than 14 June 2027. Applied for today, it would last only until 21 June 2027.",
  ]
  expect tab.is_visible("$45 left to pay of $785")
}

test "a client with no window has the conflicting papers named" {
  tab = visit()
  expect tab.texts(css("nav small")) == ["Apply today", "No window", "Blocked"]
  open_client(tab, "Olena Kovalenko")
  tab.reload()
  expect tab.texts(css(".problems p")) == [
    "Police check is valid until 19 April 2027, but Credential evaluation isn’t due until 1 June 2027 (43 days later).",
  ]
}

test "saved clients that can't be read aren't passed over in silence" {
  tab = visit()
  expect tab.count(css(".alert")) == 0
  tab.store(:local, "caseload", "damaged")
  expect tab.has_text(css(".alert"), "couldn’t be read")
}

test "Undo brings back a deleted requirement, and shows whose it was" {
  tab = visit()
  choose_from_menu(tab, "Credential evaluation", "Delete the requirement")
  expect verdict(tab)[1] == "Aim to submit on 26 April 2027"
  open_client(tab, "Dawit Tesfay")
  tab.press("control+z")
  expect tab.texts(css("h1")) == ["Amal Haddad"] and tab.is_disabled("Undo")
  expect verdict(tab)[1] == "Aim to submit on 5 July 2027"
  tab.click("Redo")
  expect column(tab, :applied) == []
}

test "a client isn't deleted if the coach says no" {
  tab = visit()
  choose_from_menu(tab, "Amal Haddad", "Delete the client…")
  tab.click("Cancel")
  expect tab.texts(css("nav strong")) == ["Amal Haddad", "Olena Kovalenko", "Dawit Tesfay"]
}

test "the examples stay gone once they're deleted" {
  tab = visit()
  for name in ["Amal Haddad", "Olena Kovalenko", "Dawit Tesfay"] {
    choose_from_menu(tab, name, "Delete the client…")
    tab.click("Delete")
  }

  tab.reload()
  tab.click("Add a client")
  tab.type("Name", "Samira Noor")
  tab.click("Save")
  expect tab.texts(css("nav strong")) == ["Samira Noor"]
}

test "the board, the plan and the longest form all fit a phone" {
  tab = visit()
  tab.resize(360, 740)
  expect not tab.overflows_horizontally(css("html"))
  tab.click("Plan to print")
  expect not tab.overflows_horizontally(css("html"))
  tab.click("Add a requirement")
  expect not tab.overflows_horizontally(css("dialog"))
}

test "the list of clients says what's next, by the coach's own date" {
  var tab = visit()
  move_card(tab, "Letter from former employer", :applied)
  come_back(edit tab, "2027-04-13")
  expect tab.texts(css("nav small"))[0] == "Apply on 14 Apr 2027"
  tab.close()
  tab = open_blank_tab()
  tab.set_time_zone("Pacific/Auckland")
  tab.visit("/")
  expect tab.texts(css("nav small"))[0] == "Apply today"
  come_back(edit tab, "2027-04-28")
  expect tab.texts(css("nav small"))[0] == "Chase a late paper"
}

test "random clicks and typing break nothing" {
  set_time_limit(120s)
  tab = visit()
  open_client(tab, each("Amal Haddad", "Olena Kovalenko", "Dawit Tesfay"))
  tab.run_random_steps(60)
}

test "a client with a deadline fits a phone" {
  tab = visit()
  tab.resize(360, 740)
  open_client(tab, "Dawit Tesfay")
  expect not tab.overflows_horizontally(css("html"))
}

test "any verdict fits a phone, with long names and every date set" {
  set_time_limit(120s)
  name = "Certified translation of the Unbedenklichkeitsbescheinigung from the home country"
  march_1 = day("2027-03-01")
  first =
    each(paper(name, lasts: 40), paper(name, lasts: 10, progress: held(march_1)), lost(paper(name)))
  dates = Dates { chosen_day: march_1 + 60, deadline: march_1 + 90 }
  var bundle = bundle_of([first, paper(name, wait: 30)], dates)
  bundle.requirements[0].substitutes = [paper(name), lost(paper(name))]
  bundle.requirements[0].substitutes[1].id = 2
  bundle.requirements[0].substitutes[1].terms.name = "{name}, sealed"
  bundle.requirements[1].paper.terms.name = "{name}, stamped"
  tab = visit_with(bundle)
  tab.resize(360, 740)
  expect not tab.overflows_horizontally(css("html, .panel, .tray"))
  choose_from_menu(tab, name, "Substitutes…")
  expect not tab.overflows_horizontally(css("dialog"))
  tab.click("Close")
  tab.click("Plan to print")
  expect not tab.overflows_horizontally(css("html, .sheet"))
}
