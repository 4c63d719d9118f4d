import test_tabs { css }
import ./days { Lifespan }
import ./helpers { paper, titled_bundle }
import ./visits {
  advice, choose_from_menu, column, mistakes, move_card, open_client, saved_bundle, set_dates,
  verdict, visit, visit_with,
}

with test_tabs

test "a later submission date delays the police check further, and fewer spare days less" {
  tab = visit()
  set_dates(tab, "Submission date", "2027-08-02")
  expect verdict(tab)[1..] == [
    "Aim to submit on 2 August 2027",
    "Everything should be valid together from 5 July 2027 to 17 August 2027, which is 44 days.",
  ]
  expect column(tab, :needed)[1] == "Delay until 12 May 2027"
  set_dates(tab, "Days to spare", "0")
  expect column(tab, :needed)[1] == "Delay until 12 Apr 2027"
  expect tab.texts(css("button.dates")) == ["Submit on 2 Aug 2027 · 0 days to spare"]
  set_dates(tab, "Submission date", "")
  expect verdict(tab)[1] == "Aim to submit on 5 July 2027"
}

test "papers that are all valid today aren't ready for a date after one runs out" {
  tab = visit()
  open_client(tab, "Olena Kovalenko")
  move_card(tab, "Credential evaluation", :held)
  move_card(tab, "Medical certificate", :held)
  expect tab.is_visible("Mark them all as submitted today")
  set_dates(tab, "Submission date", "2027-04-19")
  expect not tab.is_visible("Mark them all as submitted today")
  expect verdict(tab)[..2] == ["Ready", "Ready to submit on 19 April 2027"]
  set_dates(tab, "Submission date", "2027-04-20")
  expect verdict(tab)[0] == "No window"
  tab.click("Change the dates")
  expect tab.value("Submission date") == "2027-04-20"
}

test "the printed plan offers no later day than one that the coach has fixed" {
  tab = visit()
  tab.click("Plan to print")
  set_dates(tab, "Deadline", "2027-07-20")
  expect tab.has_text(css(".step-send"), "The last day to send them is 20 July 2027.")
  set_dates(tab, "Submission date", "2027-07-12")
  expect not tab.has_text(css(".step-send"), "The last day")
}

test "the days to spare can't be left empty" {
  tab = visit()
  set_dates(tab, "Days to spare", "")
  expect mistakes(tab) == ["Enter the days to spare, which can be 0."]
}

test "there can be 365 days to spare, and no more" {
  var english = paper("English test", wait: 28)
  english.terms.lifespan = Lifespan { count: 1, unit: :years }
  tab = visit_with(titled_bundle([english, paper("Evaluation", wait: 140)]))
  set_dates(tab, "Days to spare", "366")
  expect tab.texts(css(".field-error")) == ["Enter a whole number from 0 to 365."]
  expect saved_bundle(tab).dates.spare_days == 30

  tab.type("Days to spare", "365")
  tab.click("Save")
  expect verdict(tab)[2]
    == "Everything should be valid together from 19 July 2027 to 18 July 2028, which is 366 days."
  expect advice(tab)[1].starts_with("Delay English test until 21 June 2027, and no later. ")
}

test "changing one date keeps the others" {
  tab = visit()
  set_dates(tab, "Deadline", "2027-07-20")
  set_dates(tab, "Days to spare", "7")
  set_dates(tab, "Submission date", "2027-07-12")
  expect tab.texts(css("button.dates"))
    == ["Submit on 12 Jul 2027 · deadline 20 Jul 2027 · 7 days to spare"]
}

test "a chosen date is given everywhere, though the window opens sooner" {
  tab = visit()
  set_dates(tab, "Submission date", "2027-08-02")
  choose_from_menu(tab, "Police check", "Substitutes…")
  expect tab.texts(css("dialog .effect")) == ["Could submit on 2 Aug 2027"]
  tab.click("Close")
  tab.click("Plan to print")
  expect tab.is_visible("Your day is 2 August 2027.")
  expect tab.texts(css(".step-send .date")) == ["Monday 2 August 2027"]
}
