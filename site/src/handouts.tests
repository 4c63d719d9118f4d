import ./advice
import ./bundles { Dates }
import ./caseloads { Profile }
import ./days { EnteredDay, LifespanCount }
import ./helpers { as_saved, bundle_of, day, held, lost, needing, paper }
import ./papers { Application, Issue, Progress }

const january_1 = day("2027-01-01")
const january_8 = day("2027-01-08")

fn handout(papers: [Paper], dates: Dates = Dates {}) -> Handout {
  client = Client { id: 1, profile: Profile { name: "Samira" }, bundle: bundle_of(papers, dates) }

  of(client, outlooks.of(client.bundle, january_8), january_8)
}

fn sent_on(date: Str) -> Progress { :submitted(Issue { day: january_1 }, day(date)) }

test "any plan's steps run in order, from today at the earliest to the day of sending" (
  client: Client,
  today: EnteredDay,
) {
  outlook = outlooks.of(client.bundle, today)
  steps = of(client, outlook, today).steps
  dates = steps.map(step => step.day)
  expect dates == dates.sorted() and dates.all(day => day >= today)
  expect dates.last() == outlook.plan()?.day
  if steps.last() is some(last) { expect last.kind == :send }
}

type Few = Int where 0 <= it <= 2

test "each step to apply follows the steps of the papers that it needs, even on the same day" (
  cards: List<(Few, Standing, List<Int>)>,
) {
  var papers = List<Paper>()
  for at, (wait, standing, needs) in cards {
    papers.push(needing(paper("Paper {at}", wait: wait, progress: progress_at(standing)), needs))
  }

  var bundle = as_saved(bundle_of(papers))
  bundle.requirements.reverse()
  client = Client { id: 1, profile: Profile { name: "Samira" }, bundle }
  steps = of(client, outlooks.of(bundle, january_8), january_8).steps
  for one in bundle.papers().filter(it => it.progress is :needed) {
    at = steps.find_where(it => it.title == "Apply for: {one.terms.name}") else panic("it's needed")
    for id in one.terms.needs {
      expect steps[at].lines.has("You need this first: Paper {id}.")
      expect not steps[at..].any(it => it.title.ends_with(": Paper {id}"))
    }
  }
}

test "each paper that runs out too soon has its own line" {
  papers = [
    paper("Check", lasts: 20, progress: held(january_1)),
    paper("Review", wait: 30),
    paper("Test", lasts: 31, progress: held(january_1)),
  ]
  expect handout(papers).opening == [
    "The dates of your papers do not fit together yet.",
    "Check is good only until 20 January 2027. Review cannot come before 7 February 2027.",
    "Test is good only until 31 January 2027. Review cannot come before 7 February 2027.",
    "Talk to your coach before you pay for anything.",
  ]
}

fn problems(papers: [Paper], dates: Dates = Dates {}) -> List<Text> {
  lines = handout(papers, dates).opening
  lines[1..lines.size - 1]
}

test "a conflict with the coach's dates, or with a paper on its way, has one date to a sentence" {
  awaited = paper("Letter", wait: 9, progress: :applied(Application { day: january_8 }))
  expect problems([awaited], Dates { chosen_day: january_8 + 2, deadline: january_8 + 1 }) == [
    "Your day to send your papers is 10 January 2027. Letter will not come before 17 January 2027.",
    "The last day to send your papers is 9 January 2027. Letter will not come before 17 January 2027. "
      + "Your day to send your papers is 10 January 2027.",
  ]
}

test "what has passed is named alone, as it is for the coach" {
  papers = [paper("Check", lasts: 7, progress: held(january_1)), paper("Review", wait: 30)]
  expect problems(papers, Dates { chosen_day: january_1, deadline: january_1 + 1 }) == [
    "Check was good only until 7 January 2027.",
    "Your day to send your papers was 1 January 2027.",
    "The last day to send your papers was 2 January 2027.",
  ]
}

test "a paper that can't last is named with the end of its chain" {
  expect problems([paper("Check", lasts: 7), needing(paper("Permit", wait: 7), [1])])
    == ["Check would be too old before Permit could come."]
}

test "a submitted bundle names each paper that wasn't good, and a missed deadline" {
  review = paper("Review", progress: sent_on("2027-01-06"))
  expect handout([review]).opening == ["You sent your last paper on 6 January 2027."]

  papers = [
    paper("Check", lasts: 4, progress: sent_on("2027-01-02")),
    paper("Photo", lasts: 6, progress: sent_on("2027-01-02")),
    review,
    paper("Test", lasts: 5, progress: sent_on("2027-01-03")),
  ]
  expect handout(papers, Dates { deadline: day("2027-01-05") }).opening == [
    "You sent your last paper on 6 January 2027.",
    "That was after the last day. Tell your coach.",
    "This paper was not good on that day: Check. Tell your coach.",
    "This paper was not good on that day: Test. Tell your coach.",
  ]
}

test "unobtainable papers are each named, and none is listed as in hand" {
  papers = [
    lost(paper("Diploma", progress: held(january_1))),
    paper("Test", lasts: 8, progress: held(january_1)),
    lost(paper("Letter", progress: sent_on("2027-01-02"))),
  ]
  expect handout(papers) == Handout {
    opening: [
      "You cannot get this paper: Diploma.",
      "You cannot get this paper: Letter.",
      "Talk to your coach before you pay for anything.",
    ],
    steps: [],
    in_hand: ["Test. It is good until 8 January 2027."],
  }
}

test "only a client whose papers have all come is told that they have them all" {
  due_today = paper("Check", progress: :applied(Application { day: january_8 }))
  expect handout([due_today]).opening
    == ["All your papers must be good on the same day.", "Your day is 8 January 2027."]
  expect handout([paper("Check", progress: held(january_1))], Dates {
    chosen_day: january_8 + 1,
  }).opening == ["You have all your papers.", "Your day is 9 January 2027."]
}

test "an application that can't wait is offered no later day" {
  steps = handout([paper("Review", wait: 30), paper("Letter", wait: 29)]).steps
  expect steps[0].lines == ["If you miss this day, tell your coach."]
  expect steps[1].lines == ["The last day to apply is 9 January 2027."]
}

// A paper's place on the board, which for one that's on its way is when it's due.
type Standing = to_apply_for | due_yesterday | due_today | due_tomorrow | in_hand

fn progress_at(standing: Standing) -> Progress {
  match standing {
    :to_apply_for => :needed
    :due_yesterday => :applied(Application { day: january_8 - 4 })
    :due_today => :applied(Application { day: january_8 - 3 })
    :due_tomorrow => :applied(Application { day: january_1, promised: january_8 + 1 })
    :in_hand => held(january_8)
  }
}

test "the sheet and the advice warn of a late paper just where they should, on any board" (
  cards: List<(Standing, Bool)>,
  is_day_chosen: Bool,
) {
  if cards.is_empty() { return }
  var papers = List<Paper>(), late = List<Text>(), at_risk = List<Text>()
  for at, (standing, runs_out) in cards {
    name = "Paper {at}"
    lasts: LifespanCount? = if runs_out { 32 } else { none }
    papers.push(paper(name, wait: 3, lasts: lasts, progress: progress_at(standing)))
    if standing == :due_yesterday { late.push(name) }
    if standing == :to_apply_for and runs_out { at_risk.push(name) }
  }

  if late.is_empty() { at_risk.clear() }

  // A late substitute isn't on the board, so it counts for nothing.
  var bundle =
    bundle_of(papers, Dates { chosen_day: if is_day_chosen { january_8 + 9 } else { none } })
  bundle.requirements[0].substitutes = [paper("Spare", progress: progress_at(:due_yesterday))]
  outlook = outlooks.of(bundle, january_8)
  plan = outlook.plan() else panic("every paper lasts long enough")
  sheet = of(Client { id: 1, profile: Profile { name: "Samira" }, bundle }, outlook, january_8)

  expect sheet.opening[2..].any(line => line.contains("late")) == not late.is_empty()
  sending_lines = sheet.steps[sheet.steps.size - 1].lines
  expect sending_lines[..late.size] == late.map(name => "Do not send until you have: {name}.")
  expect sending_lines[late.size..] == ["Send these:"]

  warned = sheet.steps.filter(step => step.lines.any(line => line.starts_with("Another paper")))
  expect warned.map(step => step.title) == at_risk.map(name => "Apply for: {name}")
  advised = advice.of(plan, bundle, january_8).filter(it => it.text.contains("could run out"))
  expect advised.map(it => it.paper) == at_risk
}
