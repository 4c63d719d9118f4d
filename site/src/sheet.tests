import test_tabs { css }
import ./visits { come_back, move_card, open_client, visit }

with test_tabs

test "the printed plan has each step in order, with its date" {
  tab = visit()
  tab.click("Plan to print")
  expect tab.is_visible("Made on 1 March 2027")
  expect tab.texts(css(".opening p"))[1..]
    == ["Your day is 5 July 2027.", "You still need to pay $45."]
  expect tab.texts(css(".step :is(p, h4)")) == [
    "Monday 1 March 2027",
    "Apply for: Letter from former employer",
    "Ask them to write the years you worked there.",
    "The last day to apply is 10 May 2027.",
    "Wednesday 14 April 2027",
    "Apply for: Police check",
    "Do not apply before this day. The paper could get too old.",
    "Go to the police station. Take your residence card.",
    "It costs $45.",
    "The last day to apply is 14 June 2027.",
    "Monday 26 April 2027",
    "You should get: Letter from former employer",
    "Wednesday 5 May 2027",
    "You should get: Police check",
    "Monday 5 July 2027",
    "You should get: Credential evaluation",
    "Monday 5 July 2027",
    "Send your papers to the Board of Engineers",
    "Send these: Police check, Letter from former employer, Credential evaluation, English test, Translated diploma.",
    "The last day to send them is 4 August 2027.",
  ]
  expect tab.texts(css(".sheet ul li")) == [
    "English test. It is good until 17 August 2027.",
    "Translated diploma. It has no end date.",
    "Certified copy of residence card. It is good until 7 February 2028. You sent it on 22 February 2027.",
  ]
}

test "a printout has the plan, and no other client's name" {
  tab = visit()
  tab.click("Plan to print")
  expect tab.is_visible("Olena Kovalenko") and tab.is_visible("Print")
  tab.set_printing(true)
  expect tab.is_visible("Plan for Amal Haddad")
  expect not tab.is_visible("Olena Kovalenko") and not tab.is_visible("Print")
}

test "with no window there are no steps to follow, and the sheet says why" {
  tab = visit()
  open_client(tab, "Olena Kovalenko")
  tab.click("Plan to print")
  expect tab.count(css(".step")) == 0
  expect tab.texts(css(".opening p"))[1].starts_with("Police check is valid until 19 April 2027")
}

test "a late paper becomes something to ask about" {
  var tab = visit()
  move_card(tab, "Letter from former employer", :applied)
  come_back(edit tab, "2027-04-27")
  tab.click("Plan to print")
  expect tab.texts(css(".step-ask :is(.date, h4)"))
    == ["Tuesday 27 April 2027", "Ask about: Letter from former employer"]
}
