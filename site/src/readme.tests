// The example in README.md, typed as it's written there.
import test_tabs { BrowserTab, css }
import ./days { long }
import ./helpers { day }
import ./visits { advice, verdict, visit }

with test_tabs

fn add_requirement(tab: BrowserTab, entries: [(Str, Str)]) {
  tab.click("Add a requirement")
  for (field, text) in entries { tab.type(field, text) }
  tab.click("Save")
}

// The days are a Monday, a Saturday that ends a month, the end of a year and a leap day.
test "the example gives the same answers on whatever day it's tried" {
  set_time_limit(120s)
  date = each("2027-03-01", "2027-07-31", "2027-12-31", "2028-02-29")
  today = day(date)
  tab = visit(date)
  tab.click("New client")
  tab.type("Name", "Samira Noor")
  tab.click("Save")
  add_requirement(tab, [
    ("What is required", "Evaluation"),
    ("Cost", "350"),
    ("Wait", "20"),
    ("Unit of the lifespan", "no expiry"),
  ])
  add_requirement(tab, [
    ("What is required", "Police check"),
    ("Cost", "45"),
    ("Wait", "3"),
    ("Lifespan", "90"),
    ("Unit of the lifespan", "days"),
  ])

  expect verdict(tab) == [
    "Not ready yet",
    "Aim to submit on {long(today + 140)}",
    "Everything should be valid together from {long(today + 140)} to {long(today + 170)}, which is 31 days.",
  ]
  expect advice(tab) == [
    "Apply for Evaluation today, and no later.",
    "Delay Police check until {long(today + 60)}, and no later than {long(today + 119)}. "
      + "Applied for today, it would last only until {long(today + 110)}.",
  ]

  tab.click("Plan to print")
  expect tab.texts(css(".opening p")) == [
    "All your papers must be good on the same day.",
    "Your day is {long(today + 140)}.",
    "You still need to pay $395.",
  ]
  expect tab.texts(css(".step .date"))
    == [0, 60, 81, 140, 140].map(it => days.written("%A %-d %B %Y", today + it))
  expect tab.texts(css(".step div :is(h4, p, li)")) == [
    "Apply for: Evaluation",
    "It costs $350.",
    "If you miss this day, tell your coach.",
    "Apply for: Police check",
    "Do not apply before this day. The paper could get too old.",
    "It costs $45.",
    "The last day to apply is {long(today + 119)}.",
    "You should get: Police check",
    "You should get: Evaluation",
    "Send your papers",
    "Send these:",
    "Evaluation",
    "Police check",
    "The last day to send them is {long(today + 170)}.",
  ]
}

expect long(day("2027-03-01") + 140) == "19 July 2027"
