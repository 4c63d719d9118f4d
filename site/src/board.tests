import test_tabs { css, wait }
import ./visits {
  choose_from_menu, column, come_back, mistakes, move_card, open_client, verdict, visit,
}

with test_tabs

test "each card is in its column, with its dates" {
  tab = visit()
  expect tab.texts(css(".tray h2")) == ["Needed 2", "Applied for 1", "Held 2", "Submitted 1"]
  expect column(tab, :needed)
    == ["Police check", "Delay until 14 Apr 2027", "Letter from former employer", "Apply today"]
  expect column(tab, :applied)
    == ["Credential evaluation", "Applied for 15 Feb 2027", "Due 5 Jul 2027"]
  expect column(tab, :held)
    == ["English test", "Valid until 17 Aug 2027", "Translated diploma", "Never runs out"]
  expect column(tab, :submitted)[1..] == ["Submitted 22 Feb 2027", "Valid until 7 Feb 2028"]
  expect tab.texts(css(".tray .cost")) == ["$45", "$0", "$350", "$255", "$120", "$15"]
  expect tab.texts(css(".tray.stage-held .terms"))
    == ["Takes 4 weeks · lasts 24 months", "Takes 2 weeks · no expiry"]
}

test "only the cards whose dates conflict are marked" {
  tab = visit()
  open_client(tab, "Olena Kovalenko")
  expect tab.texts(css(".troubled h3")) == ["Credential evaluation", "Police check"]
  expect column(tab, :needed) == ["Medical certificate", "No date until there’s a plan"]
  expect tab.texts(css(".hint")) == ["Nothing sent yet"]
}

test "following the plan leads to a bundle that's ready, and then submitted" {
  set_time_limit(120s)
  var tab = visit()
  move_card(tab, "Letter from former employer", :applied)
  come_back(edit tab, "2027-04-14")
  expect column(tab, :needed) == ["Police check", "Apply today"]
  tab.click("Mark applied: Police check")
  tab.click("Move to Applied for")

  come_back(edit tab, "2027-07-05")
  expect tab.texts(css(".advice .verb")) == ["Chase", "Chase"]
  expect column(tab, :applied).has("Late: was due 5 May 2027")
  tab.click("Mark held: Police check")
  tab.type("Issued on", "2027-05-05")
  tab.click("Move to Held")
  expect verdict(tab)[..2] == ["Not ready yet", "Waiting for a late paper"]
  move_card(tab, "Letter from former employer", :held)
  expect verdict(tab)[..2] == ["Not ready yet", "Aim to submit today"]
  move_card(tab, "Credential evaluation", :held)
  expect verdict(tab) == [
    "Ready",
    "Ready to submit today",
    "Every requirement is met from 5 July 2027 to 4 August 2027, which is 31 days.",
  ]

  tab.click("Mark them all as submitted today")
  come_back(edit tab, "2028-06-01")
  expect verdict(tab)[..2] == ["Submitted", "Submitted on 5 July 2027"]
  expect column(tab, :submitted).has("Submitted 22 Feb 2027")
  expect column(tab, :submitted).has("Valid until 4 Aug 2027")
  tab.click("Plan to print")
  expect tab.is_visible(
    "Police check. It was good until 4 August 2027. You sent it on 5 July 2027."
  )
}

test "a ready bundle stops being ready when a paper runs out overnight" {
  set_time_limit(120s)
  var tab = visit()
  open_client(tab, "Olena Kovalenko")
  move_card(tab, "Credential evaluation", :held)
  move_card(tab, "Medical certificate", :held)
  come_back(edit tab, "2027-04-19")
  open_client(tab, "Olena Kovalenko")
  expect verdict(tab)[0] == "Ready"
  wait(12h + 1m)
  expect verdict(tab)[0] == "No window"
  expect tab.texts(css(".problems p")) == ["Police check ran out on 19 April 2027."]
  expect column(tab, :held).has("Ran out 19 Apr 2027")
}

test "applying too early brings a warning and then a conflict, which a new paper mends" {
  tab = visit()
  tab.click("Mark applied: Police check")
  expect tab.has_text(css("dialog .warning"), "wait until 14 April 2027")
  tab.click("Move to Applied for")
  expect verdict(tab)[0] == "No window" and tab.is_focused("More for Police check")
  tab.click("Plan a new Police check")
  tab.click("Move to Needed")
  expect verdict(tab)[1] == "Aim to submit on 5 July 2027"
}

test "a move that's refused and then given up changes nothing" {
  tab = visit()
  before = tab.screen()
  tab.click("Mark held: Credential evaluation")
  tab.type("Issued on", "2027-03-02")
  tab.click("Move to Held")
  expect mistakes(tab) == ["The day it was issued can’t be in the future."]
  tab.press("escape")
  expect tab.screen() == before
  tab.click("Mark held: Credential evaluation")
  expect tab.value("Issued on") == "" and mistakes(tab) == []
}

test "a date that the office promises moves the whole plan" {
  tab = visit()
  choose_from_menu(tab, "Credential evaluation", "Correct its dates")
  tab.type("Promised for", "2027-07-15")
  tab.click("Save")
  expect verdict(tab)[1] == "Aim to submit on 15 July 2027"
  expect column(tab, :needed)[1] == "Delay until 24 Apr 2027"
}

test "a dragged card changes column only when its dates are saved" {
  tab = visit()
  tab.resize(1280, 1400)
  letter = css("h3", text: "Letter from former employer")
  tab.drag(letter, css(".stage-applied .cards"))
  tab.click("Cancel")
  expect tab.texts(css(".tray h2"))[..2] == ["Needed 2", "Applied for 1"]
  tab.drag(letter, css(".stage-applied .cards"))
  tab.click("Move to Applied for")
  expect tab.texts(css(".tray h2"))[..2] == ["Needed 1", "Applied for 2"]
  expect column(tab, :applied).has("Due 26 Apr 2027")
}

test "cards can be put in order within a column" {
  tab = visit()
  tab.resize(1280, 1400)
  tab.drag(css("h3", text: "Translated diploma"), css("h3", text: "English test"))
  tab.reload()
  expect tab.texts(css(".stage-held h3")) == ["Translated diploma", "English test"]
}
