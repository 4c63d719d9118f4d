// The page goes by the device's date. These tests open it just before the end of 1 March 2027, and
// act just after, before any of its timers has run. That's also how it finds itself after a sleep.
import test_tabs { BrowserTab, css, wait }
import ./bundles { Bundle }
import ./helpers { day, held, paper, police_check, titled_bundle }
import ./papers { Paper }
import ./visits { save_elsewhere, verdict, visit }

with test_tabs

const submit_all = "Mark them all as submitted today"

fn both_held(issued: Str) -> Bundle {
  progress = held(day(issued))
  titled_bundle([Paper { ..police_check, progress }, paper("Diploma", progress: progress)])
}

fn visit_late(bundle: Bundle) -> BrowserTab {
  tab = visit(at: "23:59:59.800")
  save_elsewhere(tab, bundle)
  tab
}

fn pass_midnight() { wait(400ms) }

test "a tab that's returned to after midnight doesn't call a paper that has run out ready" {
  tab = visit_late(both_held("2026-12-02"))
  expect verdict(tab)[1] == "Ready to submit today"
  tab.hide()
  pass_midnight()
  tab.show()
  expect verdict(tab)[0] == "No window"
  expect tab.texts(css(".problems p")) == ["Police check ran out on 1 March 2027."]
}

test "a bundle that stopped being ready at midnight isn't submitted, even in part" {
  tab = visit_late(both_held("2026-12-02"))
  pass_midnight()
  tab.click(submit_all)
  expect tab.texts(css(".stage-held h3")) == ["Police check", "Diploma"]
  expect verdict(tab)[0] == "No window"
}

test "one that's still ready is submitted on the new day" {
  tab = visit_late(both_held("2026-12-03"))
  pass_midnight()
  tab.click(submit_all)
  expect verdict(tab)[1] == "Submitted on 2 March 2027"
}
