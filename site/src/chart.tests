import test_tabs { BrowserTab, css, role, wait }
import ./bundles { Dates }
import ./helpers {
  day, fingerprints_bundle, held, linked_bundle, needing, office_paper, on_weekdays, police_check,
  saturday_arrival_bundle, saturday_opening_bundle, titled_bundle, translation,
}
import ./visits { bars, open_client, set_dates, visit, visit_with }

with test_tabs

fn rows(tab: BrowserTab) -> List<Text> { tab.texts(css("figure .name")) }

fn left(tab: BrowserTab, selector: Str) -> F64 { tab.bounding_box(css(selector)).x }

fn right(tab: BrowserTab, selector: Str) -> F64 {
  left(tab, selector) + tab.bounding_box(css(selector)).width
}

fn line_up(one: F64, other: F64) -> Bool { (one - other).abs() < 1.0 }

test "a delayed paper is drawn as held off, then awaited, then valid" {
  tab = visit()
  expect rows(tab)[0] == "English test"
  expect rows(tab)[3..] == ["Letter from former employer", "Police check", "Credential evaluation"]
  expect bars(tab, "Police check") == [
    "Hold off from 1 Mar 2027 to 13 Apr 2027",
    "Waiting from 14 Apr 2027 to 4 May 2027",
    "Should be valid from 5 May 2027 to 4 Aug 2027",
  ]
  expect bars(tab, "Credential evaluation")[0] == "Waiting from 15 Feb 2027 to 4 Jul 2027"
  expect bars(tab, "English test") == ["Valid from 18 Aug 2025 to 17 Aug 2027"]
  expect tab.count(css(".bar.bar-delay")) == 1
  expect tab.texts(css(".month")) == ["Mar 2027", "Apr", "May", "Jun", "Jul", "Aug"]
}

test "the window is drawn from the last arrival to the first expiry" {
  tab = visit()
  expect line_up(left(tab, ".band.window"), left(tab, "li:nth-of-type(6) .bar-expected"))
  expect line_up(right(tab, ".band.window"), right(tab, "li:nth-of-type(5) .bar-expected"))
  expect line_up(left(tab, "[data-mark=Submit]"), left(tab, ".band.window"))
  expect line_up(left(tab, "[data-mark=Today]"), left(tab, ".month:first-of-type"))
}

test "the gap is drawn between the papers that conflict" {
  tab = visit()
  open_client(tab, "Olena Kovalenko")
  expect tab.texts(css(".blamed .name")) == ["Police check", "Credential evaluation"]
  expect line_up(left(tab, ".band.gap"), right(tab, ".blamed .bar-valid"))
  expect line_up(right(tab, ".band.gap"), left(tab, ".blamed .bar-expected"))
  expect tab.count(css(".band.window")) == 0
}

test "with no plan, a needed paper is drawn as only possible" {
  tab = visit()
  open_client(tab, "Olena Kovalenko")
  expect rows(tab)[2] == "Medical certificate"
  expect bars(tab, "Medical certificate")
    == ["Would take from 1 Mar 2027 to 7 Mar 2027", "Could be valid from 8 Mar 2027"]
  expect tab.texts(css(".bar-wait span, .bar-would_take span")) == ["would take", "waiting"]
}

test "the wait for another paper is drawn apart from holding off" {
  var bundle = linked_bundle()
  bundle.requirements[2].paper = needing(bundle.requirements[2].paper, [1])
  tab = visit_with(bundle)
  expect rows(tab) == ["Translation", "Police check", "Evaluation"]
  expect bars(tab, "Police check")[..2] == [
    "Needs another paper from 1 Mar 2027 to 28 Mar 2027",
    "Hold off from 29 Mar 2027 to 25 May 2027",
  ]
  expect bars(tab, "Evaluation")[..2] == [
    "Needs another paper from 1 Mar 2027 to 28 Mar 2027",
    "Waiting from 29 Mar 2027 to 15 Aug 2027",
  ]
  expect tab.count(css(".bar.bar-needs")) == 2 and tab.count(css(".bar.bar-delay")) == 1
}

test "with no plan, the timeline still counts the whole chain" {
  var bundle = linked_bundle()
  bundle.requirements[2].paper.progress = held(day("2027-02-20"))
  tab = visit_with(bundle)
  expect rows(tab)[2] == "Evaluation"
  expect bars(tab, "Evaluation") == [
    "Needs another paper from 1 Mar 2027 to 28 Mar 2027",
    "Would take from 29 Mar 2027 to 15 Aug 2027",
    "Could be valid from 16 Aug 2027",
  ]
  expect not tab.texts(css("figure")).any(text => text.lower_ascii().contains("waiting"))
}

test "the bar of a paper that's said to run out ends, and those of the others go on" {
  clearance = needing(office_paper("Clearance", 20, months: each(none, some(6))), [1])
  tab = visit_with(titled_bundle([police_check, clearance, office_paper("Medical", 30, months: 1)]))
  expect tab.texts(css(".stamp")) == ["No window"]
  expect rows(tab) == ["Police check", "Clearance", "Medical"]
  expect bars(tab, "Police check").last() == "Could be valid from 22 Mar 2027 to 21 Jun 2027"
  expect bars(tab, "Clearance").last() == "Could be valid from 9 Aug 2027"
  expect bars(tab, "Medical").last() == "Could be valid from 27 Sep 2027"
}

test "a paper for weekdays only is held off until the Monday" {
  tab = visit_with(fingerprints_bundle(10))
  expect bars(tab, "Fingerprints") == [
    "Hold off from 1 Mar 2027 to 9 May 2027",
    "Waiting from 10 May 2027 to 19 May 2027",
    "Should be valid from 20 May 2027 to 19 Aug 2027",
  ]
}

test "waiting only for Monday has no bar" {
  tab = visit_with(saturday_opening_bundle())
  expect bars(tab, "English test") == [
    "Waiting from 12 Apr 2027 to 23 May 2027",
    "Should be valid from 24 May 2027 to 23 May 2029",
  ]
}

test "the wait for a paper that comes on a Saturday runs through the weekend" {
  tab = visit_with(saturday_arrival_bundle())
  expect bars(tab, "Permit")[..2] == [
    "Needs another paper from 1 Mar 2027 to 14 Mar 2027",
    "Waiting from 15 Mar 2027 to 11 Apr 2027",
  ]
}

test "with no plan, a paper for weekdays only would still start on the Monday" {
  dates = Dates { deadline: day("2027-04-04") }
  tab = visit_with(titled_bundle([on_weekdays(translation)], dates), "2027-03-06")
  expect bars(tab, "Translation")
    == ["Would take from 8 Mar 2027 to 4 Apr 2027", "Could be valid from 5 Apr 2027"]
}

test "the deadline is drawn on its day" {
  tab = visit()
  set_dates(tab, "Deadline", "2027-08-01")
  expect line_up(left(tab, "[data-mark=Deadline]"), tab.bounding_box(css(".month", text: "Aug")).x)
}

// Presses Tab often enough to pass through the timeline, and gives the tooltips that show.
fn tips_by_keyboard(tab: BrowserTab) -> Text {
  tab.focus(css("button.dates"))
  var tips = ""
  for _ in 0..12 {
    tab.press("tab")
    wait(1s)
    tips.add(tab.texts(role(:tooltip)).join(""))
  }

  tips
}

test "the keyboard can find out when a needed paper could come, though there's no plan" {
  tab = visit()
  open_client(tab, "Olena Kovalenko")
  expect tips_by_keyboard(tab).contains("Could be valid from 8 Mar 2027")
}

test "the keyboard reaches all that any bar tells the mouse" {
  tab = visit()
  open_client(tab, each("Amal Haddad", "Olena Kovalenko", "Dawit Tesfay"))
  tips = tips_by_keyboard(tab)
  var read = 0
  for row in 1..=tab.count(css("figure li")) {
    for kind in BarKind.all {
      target = css("figure li:nth-of-type({row}) .bar-{kind.name}")
      if tab.count(target) == 0 { continue }
      expect tab.attribute(target, "data-tip") is some(tip) and tips.contains(tip)
      read += 1
    }
  }

  expect read == tab.count(css(".bar")) and read > 0
}
