import ./helpers { held, paper }

const check = paper("Check", lasts: 10)

// The dates are all in January 1970. Today is the 21st, which is typed as the day of issue.
fn refusal(stage: Stage, change: fn(edit MoveForm)) -> Text {
  var form = MoveForm { ..MoveForm(check, 20), issued: shown_date(20) }
  change(edit form)
  _ = form.progress(stage, check.terms, 20) catch mistake { return mistake.text }
  ""
}

test "saving a form untouched keeps the paper's dates" {
  issue = Issue { day: 3, printed_end: 30 }
  progress = each(
    Progress.applied(Application { day: 2, promised: 40 }),
    Progress.held(issue),
    Progress.submitted(issue, 15),
  )
  moved = Paper { ..check, progress }
  expect MoveForm(moved, 20).progress(moved.stage(), moved.terms, 20) == progress
}

test "a date that's missing, still to come or mistyped is refused" {
  expect refusal(:applied, it => it.applied = none) == "Enter the day it was applied for."
  expect refusal(:held, it => it.issued = shown_date(21))
    == "The day it was issued can’t be in the future."
  expect refusal(:held, it => it.issued = time.Date.of(27, 1, 8))
    == "Check the year of 8 January 0027."
}

test "dates that are out of order are refused" {
  expect refusal(:applied, it => it.promised = shown_date(19)).contains("due before")
  expect refusal(:held, it => it.printed_end = shown_date(19)).contains("run out before")
  expect refusal(:submitted, it => it.submitted = shown_date(19)).contains("submitted before")
}

test "a paper can be submitted on its last day, and not on the next" {
  expect refusal(:submitted, it => it.issued = shown_date(11)) == ""
  expect refusal(:submitted, it => it.issued = shown_date(10))
    .starts_with("It ran out on 20 January 1970")
}
