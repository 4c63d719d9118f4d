import test_tabs { BrowserTab, css }
import ./helpers { bundle_of, day, held, lost, paper, police_check }
import ./papers { Application, Issue, Paper }
import ./visits {
  accept, choose_from_menu, column, mistakes, open_move, verdict, visit, visit_with,
}

with test_tabs

const march_1 = day("2027-03-01")
const sent = Progress.submitted(Issue { day: march_1 }, march_1)
const unmarking = "It’s marked unobtainable. This move takes the mark away."

test "an application is recorded on the day that's typed, and its wait counts from then" {
  tab = visit()
  tab.click("Mark applied: Letter from former employer")
  tab.type("Applied on", "2027-02-20")
  tab.click("Move to Applied for")
  expect column(tab, :applied)[..3]
    == ["Letter from former employer", "Applied for 20 Feb 2027", "Due 17 Apr 2027"]
}

test "a last valid day that's typed wins over the lifespan, and can close the window" {
  tab = visit()
  choose_from_menu(tab, "English test", "Correct its dates")
  tab.type("Last valid day", "2027-07-04")
  tab.click("Save")
  expect column(tab, :held)[..2] == ["English test", "Valid until 4 Jul 2027"]
  expect verdict(tab)[0] == "No window"
}

test "a submission is recorded on the day that's typed" {
  tab = visit()
  tab.click("Mark submitted: English test")
  tab.type("Submitted on", "2027-02-25")
  tab.click("Move to Submitted")
  expect column(tab, :submitted)[..3]
    == ["English test", "Submitted 25 Feb 2027", "Valid until 17 Aug 2027"]
}

test "only a paper that's to be delayed brings the warning" {
  tab = visit()
  (name, warnings) = each(("Police check", 1), ("Letter from former employer", 0))
  tab.click("Mark applied: {name}")
  expect tab.count(css("dialog .warning")) == warnings
}

test "taking back a paper that was lost after it was sent doesn't make a bundle ready unannounced" {
  tab = visit_with(bundle_of([lost(paper("Diploma", progress: sent))]))
  choose_from_menu(tab, "Diploma", "Move to Held…")
  expect tab.texts(css("dialog .warning")) == [unmarking]
  tab.click("Move to Held")
  expect verdict(tab)[0] == "Ready"
}

test "any move warns that it takes away a mark just when it does" {
  set_time_limit(120s)
  progress =
    each(Progress.needed, Progress.applied(Application { day: march_1 }), held(march_1), sent)
  diploma = lost(paper("Diploma", progress: progress))
  tab = visit_with(bundle_of([diploma]))
  for stage in Stage.all {
    if stage == :needed and progress is :needed { continue }
    open_move(tab, "Diploma", diploma.stage(), stage)
    is_warned = tab.texts(css("dialog .warning")).has(unmarking)
    if stage is :held | :submitted and diploma.issue() is none {
      tab.type("Issued on", "2027-03-01")
    }

    accept(tab)
    expect is_warned == (verdict(tab)[0] != "Blocked")
    if stage != diploma.stage() { tab.click("Undo") }
  }
}

test "a paper isn't held until its issue date is typed, so an old one isn't called ready" {
  tab = visit_with(bundle_of([police_check]), "2027-03-05")
  choose_from_menu(tab, "Police check", "Move to Held…")
  expect tab.value("Issued on") == ""
  tab.click("Move to Held")
  expect mistakes(tab) == ["Enter the day it was issued."]
  expect column(tab, :needed) == ["Police check", "Apply today"]

  tab.type("Issued on", "2026-11-20")
  tab.click("Move to Held")
  expect column(tab, :held)[0] == "Police check" and verdict(tab)[0] == "No window"
  expect tab.texts(css(".problems p")) == ["Police check ran out on 19 February 2027."]
}

fn drag_to_submitted(progress: Progress) -> BrowserTab {
  tab = visit_with(bundle_of([Paper { ..police_check, progress }]), "2027-03-05")
  tab.resize(1280, 1400)
  tab.drag(css("h3", text: "Police check"), css(".stage-submitted .cards"))
  tab
}

test "a paper that hasn't come can't be dragged to Submitted without its issue date" {
  tab = drag_to_submitted(:applied(Application { day: day("2027-02-01") }))
  expect tab.value("Submitted on") == "2027-03-05" and tab.value("Issued on") == ""
  tab.click("Move to Submitted")
  expect mistakes(tab) == ["Enter the day it was issued."]
  expect column(tab, :submitted) == []
}

test "a held paper that's dragged to Submitted keeps its issue date" {
  tab = drag_to_submitted(held(day("2027-02-28")))
  expect tab.value("Submitted on") == "2027-03-05" and tab.value("Issued on") == "2027-02-28"
  tab.click("Move to Submitted")
  expect column(tab, :submitted)
    == ["Police check", "Submitted 5 Mar 2027", "Valid until 27 May 2027"]
}

test "any move to Held or Submitted is refused as it opens, unless the paper has an issue date" {
  set_time_limit(120s)
  issue = Issue { day: day("2027-02-20") }
  (progress, issued) = each(
    (Progress.needed, ""),
    (Progress.applied(Application { day: day("2027-02-01") }), ""),
    (Progress.held(issue), "2027-02-20"),
    (Progress.submitted(issue, march_1), "2027-02-20"),
  )
  check = Paper { ..police_check, progress }
  tab = visit_with(bundle_of([check]))
  for stage in [Stage.held, Stage.submitted] {
    if stage == check.stage() { continue }
    choose_from_menu(tab, "Police check", "Move to {stage.title}…")
    expect tab.value("Issued on") == issued
    tab.click("Move to {stage.title}")
    expect column(tab, stage).is_empty() == issued.is_empty()
    tab.click(if issued.is_empty() { "Cancel" } else { "Undo" })
  }
}
