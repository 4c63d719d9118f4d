import ./bundles { Dates }
import ./days { EnteredDay }
import ./helpers { bundle_of, day, held, lost, paper }
import ./papers { Application, Issue, Progress }

const january_1 = day("2027-01-01")
const january_8 = day("2027-01-08")

fn handout(papers: [Paper], dates: Dates = Dates {}) -> Handout {
  client = Client { id: 1, profile: Profile { name: "Samira" }, bundle: bundle_of(papers, dates) }
  of(client, outlooks.of(client.bundle, january_8), january_8)
}

fn sent_on(date: Str) -> Progress { :submitted(Issue { day: january_1 }, day(date)) }

test "any plan's steps run in order, from today at the earliest to the day of sending" (
  client: Client,
  today: EnteredDay,
) {
  outlook = outlooks.of(client.bundle, today)
  steps = of(client, outlook, today).steps
  dates = steps.map(step => step.day)
  expect dates == dates.sorted() and dates.all(day => day >= today)
  expect dates.last() == outlook.plan()?.day
  if steps.last() is some(last) { expect last.kind == :send }
}

test "each paper that runs out too soon has its own line" {
  papers = [
    paper("Check", lasts: 20, progress: held(january_1)),
    paper("Review", wait: 30),
    paper("Test", lasts: 31, progress: held(january_1)),
  ]
  expect handout(papers).opening == [
    "The dates of your papers do not fit together yet.",
    "Check is valid until 20 January 2027, but Review can’t arrive before 7 February 2027 (18 days later).",
    "Test is valid until 31 January 2027, but Review can’t arrive before 7 February 2027 (7 days later).",
    "Talk to your coach before you pay for anything.",
  ]
}

test "a submitted bundle names each paper that wasn't good, and a missed deadline" {
  review = paper("Review", progress: sent_on("2027-01-06"))
  expect handout([review]).opening == ["You sent your last paper on 6 January 2027."]

  papers = [
    paper("Check", lasts: 4, progress: sent_on("2027-01-02")),
    paper("Photo", lasts: 6, progress: sent_on("2027-01-02")),
    review,
    paper("Test", lasts: 5, progress: sent_on("2027-01-03")),
  ]
  expect handout(papers, Dates { deadline: day("2027-01-05") }).opening == [
    "You sent your last paper on 6 January 2027.",
    "That was after the last day. Tell your coach.",
    "This paper was not good on that day: Check. Tell your coach.",
    "This paper was not good on that day: Test. Tell your coach.",
  ]
}

test "unobtainable papers are each named, and none is listed as in hand" {
  papers = [
    lost(paper("Diploma", progress: held(january_1))),
    paper("Test", lasts: 8, progress: held(january_1)),
    lost(paper("Letter", progress: sent_on("2027-01-02"))),
  ]
  expect handout(papers) == Handout {
    opening: [
      "You cannot get this paper: Diploma.",
      "You cannot get this paper: Letter.",
      "Talk to your coach before you pay for anything.",
    ],
    steps: [],
    in_hand: ["Test. It is good until 8 January 2027."],
  }
}

test "only a client whose papers have all come is told that they have them all" {
  due_today = paper("Check", progress: :applied(Application { day: january_8 }))
  expect handout([due_today]).opening
    == ["All your papers must be good on the same day.", "Your day is 8 January 2027."]
  expect handout([paper("Check", progress: held(january_1))], Dates {
    chosen_day: january_8 + 1,
  }).opening == ["You have all your papers.", "Your day is 9 January 2027."]
}

test "an application that can't wait is offered no later day" {
  steps = handout([paper("Review", wait: 30), paper("Letter", wait: 29)]).steps
  expect steps[0].lines == ["If you miss this day, tell your coach."]
  expect steps[1].lines == ["The last day to apply is 9 January 2027."]
}
