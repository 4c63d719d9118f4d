import ./helpers { held, paper }

test "a held paper is valid from its issue to the end of its lifespan" {
  check = paper("Check", lasts: 90, progress: held(10))
  expect [9, 10, 99, 100].map(day => check.is_valid_on(day)) == [false, true, true, false]
  expect not Paper { ..check, is_unobtainable: true }.is_valid_on(50)
}

test "the date that's printed on a paper wins over its lifespan" {
  check =
    paper("Check", lasts: each(none, 5, 90), progress: :held(Issue { day: 10, printed_end: 30 }))
  expect check.is_valid_on(30) and not check.is_valid_on(31)
}

test "a needed paper can be timed for any day after its wait" {
  var check = paper("Check", wait: 20, lasts: 90)
  expect check.reach(100) == Period { first: 120, last: none }
  check.terms.opens = 50
  expect check.reach(100).first == 120
  check.terms.opens = 150
  expect check.reach(100).first == 170
}

test "an awaited paper is expected after its wait, or when it was promised" {
  usual = paper("Check", wait: 20, lasts: 90, progress: :applied(Application { day: 95 }))
  expect usual.reach(100) == Period { first: 115, last: 204 }
  expect not usual.is_valid_on(120)

  promised = Paper { ..usual, progress: :applied(Application { day: 95, promised: 130 }) }
  expect promised.reach(100) == Period { first: 130, last: 219 }
}

test "a paper is late from the day after it was due, and is then expected today" {
  check = paper("Check", wait: 20, progress: :applied(Application { day: 0 }))
  expect not check.is_late(20) and check.is_late(21)
  expect check.reach(60).first == 60
}
