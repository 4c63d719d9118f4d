// Checks the planner against trying every day of applying for every paper. Today is day 0.
import ./bundles { Dates }
import ./helpers { bundle_of, held, needing, paper }
import ./outlooks
import ./papers { Application, Paper }

type Few = Int where 0 <= it <= 2
type Length = Int where 1 <= it <= 7

// Most papers are needed, since only those have links that count.
type Standing = needed | also_needed | opens_later | applied | in_hand

data Card { wait: Few, lasts: Length?, standing: Standing, needs: (Bool, Bool, Bool, Bool) }

// A card can only need those of a lower rank, so there's no loop, though links may go either way.
const ranks = [2, 0, 3, 1]
const last_day_tried = 10

fn paper_for(card: Card, at: Int) -> Paper {
  var made = paper("{at}", wait: card.wait, lasts: card.lasts.map(it => Int(it)))
  match card.standing {
    :needed | :also_needed => {}
    :opens_later => made.terms.opens = 2
    :applied => made.progress = :applied(Application { day: -1 })
    :in_hand => made.progress = held(-1)
  }

  ticks = [card.needs.0, card.needs.1, card.needs.2, card.needs.3]
  needing(made, [1, 2, 3, 4].filter(id => ticks[id - 1] and ranks[id - 1] < ranks[at]))
}

fn is_needed(one: Paper) -> Bool { one.progress is :needed }

fn awaited_by(one: Paper) -> List<Int> {
  if is_needed(one) { one.terms.needs.map(id => id - 1) } else { [] }
}

fn issued(one: Paper, applied: Int) -> Int {
  match one.progress {
    :needed => applied + one.terms.wait.count
    :applied(it) => max(0, it.day + one.terms.wait.count)
    else => -1
  }
}

fn is_valid(one: Paper, applied: Int, day: Int) -> Bool {
  0 <= day - issued(one, applied) < (one.terms.lifespan?.count else 999)
}

// Every way to apply for the papers that has them all valid on the day.
fn ways_for(papers: [Paper], day: Int) -> List<List<Int>> {
  var ways: List<List<Int>> = [[]]
  for one in papers {
    choices = List
      .filled_by(if is_needed(one) { day + 1 } else { 1 }, applied => Int(applied))
      .filter(applied => applied >= (one.terms.opens else 0) and is_valid(one, applied, day))
    ways = ways.flat_map(way => choices.map(applied => way + [applied]))
  }

  ways.filter(way => {
    [0, 1, 2, 3].all(at => awaited_by(papers[at]).all(it => issued(papers[it], way[it]) <= way[at]))
  })
}

// Every chain that starts with this paper, as the days that it takes and the paper that ends it.
fn chains_from(papers: [Paper], start: Int) -> List<(Int, Int)> {
  followers = [0, 1, 2, 3].filter(at => awaited_by(papers[at]).has(start))
  if followers.is_empty() { return [(0, start)] }
  followers.flat_map(
    at => chains_from(papers, at).map(it => (it.0 + papers[at].terms.wait.count, it.1))
  )
}

// Each needed paper that can't last through its slowest chain, with the end of that chain.
fn lapses_among(papers: [Paper]) -> List<(Int, Int)> {
  var found = List<(Int, Int)>()
  for at, one in papers {
    (days, end) = chains_from(papers, at).sorted_by(it => (-it.0, it.1))[0]
    if is_needed(one) and days >= (one.terms.lifespan?.count else 999) { found.push((at, end)) }
  }

  found
}

fn expect_same_plan(cards: (Card, Card, Card, Card), dates: Dates) {
  papers = [
    paper_for(cards.0, 0),
    paper_for(cards.1, 1),
    paper_for(cards.2, 2),
    paper_for(cards.3, 3),
  ]
  outlook = outlooks.of(bundle_of(papers, dates), 0)
  possible = List.filled_by(last_day_tried + 1, day => Int(day)).filter(day => {
    day == (dates.chosen_day else day)
      and day <= (dates.deadline else day)
      and not ways_for(papers, day).is_empty()
  })

  expect outlook.plan()?.day == possible.first()
  plan = outlook.plan() else {
    :no_window(found, lapsed) = outlook else panic("with no plan there are conflicts")
    expect found.size + lapsed.size > 0
    expect lapsed.map(it => (it.card.id - 1, it.end.id - 1)).sorted() == lapses_among(papers)
    return
  }

  ways = ways_for(papers, plan.day)
  last_spare_day = min(plan.day + dates.spare_days, dates.deadline else 999)
  var planned: List<Int> = [0, 0, 0, 0]
  for at in [0, 1, 2, 3].sorted_by(at => ranks[at]) {
    if not is_needed(papers[at]) { continue }
    latest = ways.map(way => way[at]).max() else panic("there's a way")
    var soonest: Int = papers[at].terms.opens else 0
    for it in awaited_by(papers[at]) { soonest = max(soonest, issued(papers[it], planned[it])) }

    planned[at] = soonest
    while planned[at] < latest and not is_valid(papers[at], planned[at], last_spare_day) {
      planned[at] += 1
    }

    apply = plan.timings.first_where(it => it.id == at + 1)?.apply else panic("it's needed")
    expect (apply.soonest, apply.best, apply.latest) == (soonest, planned[at], latest)
  }

  expect ways.has(planned)
}

test "the plan is the one that trying every timing gives" (
  cards: (Card, Card, Card, Card),
  spare_days: Few,
  day: Length,
) {
  expect_same_plan(cards, Dates { spare_days })
  expect_same_plan(cards, Dates { spare_days, chosen_day: day })
  expect_same_plan(cards, Dates { spare_days, deadline: day })
}
