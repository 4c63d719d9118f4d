// What the verdict, the advice and the cards say of a paper that's applied for on weekdays only.
// Today is Monday 1 March 2027.
import test_tabs { css }
import ./helpers {
  day, fingerprints_bundle, office_paper, on_weekdays, saturday_arrival_bundle,
  saturday_opening_bundle, titled_bundle, translation,
}
import ./papers { Application }
import ./visits { advice, column, set_dates, toggle_weekdays_box, verdict, visit_with }

with test_tabs

test "a delay that would end on a Sunday ends on the Monday" {
  tab = visit_with(fingerprints_bundle(10))
  expect verdict(tab)[2].contains("from 19 July 2027 to 19 August 2027")
  expect advice(tab)[1]
    .starts_with("Delay Fingerprints until 10 May 2027, and no later than 9 July 2027.")
  expect column(tab, :needed)[..2] == ["Fingerprints", "Delay until 10 May 2027"]

  toggle_weekdays_box(tab, "Fingerprints")
  expect verdict(tab)[2].contains("from 19 July 2027 to 18 August 2027")
  expect column(tab, :needed)[1] == "Delay until 9 May 2027"
}

test "a last day that would be a Saturday is the Friday before" {
  tab = visit_with(fingerprints_bundle(2))
  expect advice(tab)[1]
    .starts_with("Delay Fingerprints until 17 May 2027, and no later than 16 July 2027.")
}

test "waiting only for Monday isn't a delay" {
  tab = visit_with(saturday_opening_bundle())
  expect advice(tab)[1] == "Apply for English test on 12 April 2027, and no later than 7 June 2027."
  expect column(tab, :needed)[1] == "Apply on 12 Apr 2027"
}

test "on a Saturday the plan says Monday, and the move form still accepts today" {
  applied =
    office_paper("Evaluation", 20, progress: :applied(Application { day: day("2027-03-01") }))
  tab = visit_with(titled_bundle([on_weekdays(translation), applied]), "2027-03-06")
  expect column(tab, :needed) == ["Translation", "Apply on 8 Mar 2027"]
  expect tab.texts(css("nav small")) == ["Apply on 8 Mar 2027"]
  expect advice(tab) == ["Apply for Translation on 8 March 2027, and no later than 21 June 2027."]

  tab.click("Mark applied: Translation")
  expect tab.count(css("dialog .alert")) == 0
  tab.click("Move to Applied for")
  expect column(tab, :applied)[..3] == ["Translation", "Applied for 6 Mar 2027", "Due 3 Apr 2027"]
}

test "a paper that needs one that comes on a Saturday is applied for on the Monday" {
  tab = visit_with(saturday_arrival_bundle())
  expect advice(tab)[2]
    == "Apply for Permit on 15 March 2027, and no later than 21 June 2027. It needs Translation first."
}

test "a weekend that's lost puts off the submission date, and counts in a conflict" {
  tab = visit_with(titled_bundle([on_weekdays(translation)]), "2027-03-06")
  expect verdict(tab)[1] == "Aim to submit on 5 April 2027"
  set_dates(tab, "Deadline", "2027-04-04")
  expect tab.texts(css(".problems p")) == [
    "The deadline is 4 April 2027, but Translation can’t arrive before 5 April 2027 (1 day later).",
  ]
}
