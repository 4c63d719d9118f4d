// The page goes by the device's date. These tests open it just before the end of 1 March 2027. Most
// act just after, before any of its timers has run. That's also how it finds itself after a sleep.
import test_tabs { BrowserTab, css, wait }
import ./bundles { Bundle, Dates }
import ./helpers { day, held, paper, police_check, titled_bundle }
import ./papers { Paper, Stage }
import ./visits {
  accept, choose_from_menu, column, mistakes, move_card, save_elsewhere, verdict, visit,
}

with test_tabs

const submit_all = "Mark them all as submitted today"

fn both_held(issued: Str) -> Bundle {
  progress = held(day(issued))
  titled_bundle([Paper { ..police_check, progress }, paper("Diploma", progress: progress)])
}

fn visit_late(bundle: Bundle) -> BrowserTab {
  tab = visit(at: "23:59:59.800")
  save_elsewhere(tab, bundle)
  tab
}

fn pass_midnight() { wait(400ms) }

test "a tab that's returned to after midnight doesn't call a paper that has run out ready" {
  tab = visit_late(both_held("2026-12-02"))
  expect verdict(tab)[1] == "Ready to submit today"
  tab.hide()
  pass_midnight()
  tab.show()
  expect verdict(tab)[0] == "No window"
  expect tab.texts(css(".problems p")) == ["Police check ran out on 1 March 2027."]
}

test "a bundle that stopped being ready at midnight isn't submitted, even in part" {
  tab = visit_late(both_held("2026-12-02"))
  pass_midnight()
  tab.click(submit_all)
  expect tab.texts(css(".stage-held h3")) == ["Police check", "Diploma"]
  expect verdict(tab)[0] == "No window"
}

test "one that's still ready is submitted on the new day" {
  tab = visit_late(both_held("2026-12-03"))
  pass_midnight()
  tab.click(submit_all)
  expect verdict(tab)[1] == "Submitted on 2 March 2027"
}

type Deed = idle | open_a_form | save | undo | back_up | press_print | print_from_the_browser

test "whatever the coach does next, the page has caught up" {
  set_time_limit(120s)
  tab = visit_late(both_held("2026-12-02"))
  move_card(tab, "Diploma", :submitted)
  deed = each(Deed.all)
  if deed is :press_print | :print_from_the_browser { tab.click("Plan to print") }
  pass_midnight()
  expect tab.texts(css("nav small")) == ["Ready"]
  match deed {
    :idle => wait(1s)
    :open_a_form => tab.click("Add a requirement")
    :save => choose_from_menu(tab, "Diploma", "Delete the requirement")
    :undo => tab.click("Undo")
    :back_up => {
      tab.click("Back up")
      expect tab.downloads()[0].name == "clients-2027-03-02.json"
    }
    :press_print => tab.click("Print")
    :print_from_the_browser => {
      tab.set_printing(true)
      expect tab.is_visible("Made on 2 March 2027")
      tab.set_printing(false)
    }
  }

  expect tab.texts(css("nav small")) == ["No window"]
}

test "a move is dated the day that it's saved, whenever its form was opened" {
  (card, stage, caption) = each(
    (paper("Diploma"), Stage.applied, "Applied for 2 Mar 2027"),
    (paper("Diploma", progress: held(day("2027-02-01"))), Stage.submitted, "Submitted 2 Mar 2027"),
  )
  tab = visit_late(titled_bundle([card]))
  is_opened_first = each(false, true)
  if not is_opened_first { pass_midnight() }
  choose_from_menu(tab, "Diploma", "Move to {stage.title}…")
  if is_opened_first { pass_midnight() }
  tab.click("Move to {stage.title}")
  expect column(tab, stage)[1] == caption
}

test "a date that the coach typed, or that the paper had, stays as it is at midnight" {
  tab = visit_late(titled_bundle([paper("Diploma")]))
  tab.click("Mark applied: Diploma")
  is_typed = each(true, false)
  if is_typed {
    tab.type("Applied on", "2027-02-20")
  } else {
    tab.click("Move to Applied for")
    choose_from_menu(tab, "Diploma", "Correct its dates")
  }

  pass_midnight()
  accept(tab)
  expect column(tab, :applied)[1] == "Applied for {if is_typed { "20 Feb" } else { "1 Mar" }} 2027"
}

fn open_mark_applied_at_23_58() -> BrowserTab {
  tab = visit(at: "23:58:00")
  save_elsewhere(tab, titled_bundle([police_check]))
  tab.click("Mark applied: Police check")
  tab
}

test "a form that's left alone over midnight shows the new day, and takes one press" {
  tab = open_mark_applied_at_23_58()
  wait(5m)
  expect tab.value("Applied on") == "2027-03-02"
  accept(tab)
  expect column(tab, :applied) == ["Police check", "Applied for 2 Mar 2027", "Due 23 Mar 2027"]
}

test "one that was typed in before midnight stops once, to show the new day" {
  tab = open_mark_applied_at_23_58()
  tab.type("Promised for", "2027-03-30")
  wait(5m)
  accept(tab)
  expect column(tab, :applied) == []
  expect tab.has_text(css("dialog"), "this has changed since you opened it")
  accept(tab)
  expect column(tab, :applied) == ["Police check", "Applied for 2 Mar 2027", "Due 30 Mar 2027"]
}

test "a form that was open at midnight doesn't submit a paper that has run out since" {
  tab = visit_late(both_held("2026-12-02"))
  tab.click("Mark submitted: Police check")
  pass_midnight()
  tab.click("Move to Submitted")
  expect mistakes(tab) == ["It ran out on 1 March 2027, so it can’t be submitted after that."]
  expect tab.value("Submitted on") == "2027-03-02"
}

test "nothing is submitted once the deadline or the chosen date has passed" {
  march_1 = day("2027-03-01")
  dates = each(Dates { deadline: march_1 }, Dates { chosen_day: march_1 })
  tab = visit_late(Bundle { ..both_held("2027-02-01"), dates })
  pass_midnight()
  tab.click(submit_all)
  expect column(tab, :submitted) == [] and verdict(tab)[0] == "No window"
}
