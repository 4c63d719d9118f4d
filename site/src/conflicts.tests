import ./helpers { bundle_of, conflicts_of, held, needing, paper }

fn Limit.name(self) -> Str {
  match @source {
    :paper(it) => it.terms.name
    :today => "today"
    :chosen_day => "chosen day"
    :deadline => "deadline"
  }
}

fn named(papers: [Paper], dates: Dates = Dates {}) -> List<Text> {
  conflicts_of(bundle_of(papers, dates), 100).map(conflict => {
    names: List<Text> = conflict.too_late.map(limit => "{limit.name()}")
    "{conflict.ending.name()} ends before {names.join(", ")}"
  })
}

const lasts_to_day_129 = paper("Test", lasts: 130, progress: held(0))

test "one shared day is enough" {
  expect named([lasts_to_day_129, paper("Review", wait: 29)]) == []
  expect named([lasts_to_day_129, paper("Review", wait: 30)]) == ["Test ends before Review"]
}

test "every paper that comes too late is named, and no other" {
  papers = [
    paper("Review", wait: 60),
    paper("Check", wait: 5, lasts: 2),
    lasts_to_day_129,
    paper("Letter", wait: 31),
  ]
  expect named(papers) == ["Test ends before Review, Letter"]
}

test "what has already passed conflicts with today" {
  expect named([paper("Check", lasts: 100, progress: held(0))]) == ["Check ends before today"]
  expect named([lasts_to_day_129], Dates { chosen_day: 99 }) == ["chosen day ends before today"]
  expect named([lasts_to_day_129], Dates { deadline: 99 }) == ["deadline ends before today"]
}

test "the coach's own dates can be what conflicts" {
  expect named([lasts_to_day_129], Dates { chosen_day: 130 }) == ["Test ends before chosen day"]
  expect named([paper("Review", wait: 11)], Dates { deadline: 110 })
    == ["deadline ends before Review"]
  expect named([], Dates { chosen_day: 111, deadline: 110 }) == ["deadline ends before chosen day"]
}

test "a paper comes too late if its whole chain does" {
  papers = [
    lasts_to_day_129,
    paper("Translation", wait: 10),
    needing(paper("Review", wait: 20), [2]),
  ]
  expect named(papers) == ["Test ends before Review"]
}
