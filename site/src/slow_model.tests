// Checks the planner against trying every day of applying for every paper.
import ./bundles { Dates }
import ./days { long }
import ./helpers { bundle_of, held, needing, paper }
import ./lapses { Lapse }
import ./outlooks
import ./papers { Application, Paper }
import ./reasons

type Few = Int where 0 <= it <= 2
type Length = Int where 1 <= it <= 7
type Today = Int where 0 <= it <= 6

// Most papers are needed, since only those have links that count.
type Standing = needed | also_needed | opens_later | applied | in_hand

data Card { wait: Few, lasts: Length?, standing: Standing, needs: (Bool, Bool, Bool, Bool) }
data Board { papers: List<Paper>, today: Today }

// A card can only need those of a lower rank, so there's no loop, though links may go either way.
const ranks = [2, 0, 3, 1]
const places = [0, 1, 2, 3]

// Every paper can have come within two weeks, and each week after that is the same.
const days_tried = 21

// Day 0 was a Thursday.
const weekend_days = [2, 3, 9, 10, 16, 17, 23, 24]

fn board_of(cards: (Card, Card, Card, Card), ticks: [Bool], today: Today) -> Board {
  var board = Board { papers: [], today }
  for at, card in [cards.0, cards.1, cards.2, cards.3] {
    var made = paper("{at}", wait: card.wait, lasts: card.lasts.map(it => Int(it)))
    made.terms.is_weekdays_only = ticks[at]
    match card.standing {
      :needed | :also_needed => {}
      :opens_later => made.terms.opens = today + 2
      :applied => made.progress = :applied(Application { day: today - 1 })
      :in_hand => made.progress = held(today - 1)
    }

    links = [card.needs.0, card.needs.1, card.needs.2, card.needs.3]
    ids = [1, 2, 3, 4].filter(id => links[id - 1] and ranks[id - 1] < ranks[at])
    board.papers.push(needing(made, ids))
  }

  board
}

fn days_from(first: Int, last: Int) -> List<Int> {
  List.filled_by(last + 1 - first, at => first + at)
}

fn Board.is_needed(self, at: Int) -> Bool { @papers[at].progress is :needed }

fn Board.wait(self, at: Int) -> Int { @papers[at].terms.wait.count }

fn Board.is_shut(self, at: Int, day: Int) -> Bool {
  @is_needed(at) and @papers[at].terms.is_weekdays_only and weekend_days.has(day)
}

fn Board.awaited_by(self, at: Int) -> List<Int> {
  if @is_needed(at) { @papers[at].terms.needs.map(id => id - 1) } else { [] }
}

fn Board.issued(self, at: Int, applied: Int) -> Int {
  match @papers[at].progress {
    :needed => applied + @wait(at)
    :applied(it) => max(@today, it.day + @wait(at))
    else => @today - 1
  }
}

fn Board.lifespan(self, at: Int) -> Int { @papers[at].terms.lifespan?.count else 999 }

fn Board.is_valid(self, at: Int, applied: Int, day: Int) -> Bool {
  0 <= day - @issued(at, applied) < @lifespan(at)
}

// Every way to apply for the papers that has them all valid on the day.
fn Board.ways_for(self, day: Int) -> List<List<Int>> {
  choices = places.map(at => {
    first: Int = @papers[at].terms.opens else @today
    days_from(@today, if @is_needed(at) { day } else { @today }).filter(
      applied => applied >= first and not @is_shut(at, applied) and @is_valid(at, applied, day)
    )
  })

  if choices.any(it => it.is_empty()) { return [] }
  var ways: List<List<Int>> = [[]]
  for days in choices {
    ways = ways.flat_map(way => days.map(applied => way + [applied]))
  }

  ways.filter(way => places.all(at => @awaited_by(at).all(it => @issued(it, way[it]) <= way[at])))
}

// `applied` has the days of applying for the papers that this one needs.
fn Board.soonest(self, at: Int, applied: [Int]) -> Int {
  var day: Int = @papers[at].terms.opens else @today
  for it in @awaited_by(at) { day = max(day, @issued(it, applied[it])) }
  while @is_shut(at, day) { day += 1 }
  day
}

fn Board.last_chance(self, at: Int, due: Int) -> Int {
  var day = due - @wait(at)
  while @is_shut(at, day) { day -= 1 }
  day
}

// Every chain that starts with this paper, as the day by which it has to come for the chain to end
// by `day`, and the paper that ends it. The slowest is first.
fn Board.chains_from(self, start: Int, day: Int) -> List<(Int, Int)> {
  followers = places.filter(at => @awaited_by(at).has(start))
  if followers.is_empty() { return [(day, start)] }
  followers.flat_map(at => @chains_from(at, day).map(it => (@last_chance(at, it.0), it.1))).sorted()
}

fn Board.can_last(self, at: Int, day: Int) -> Bool {
  not @is_needed(at) or @is_valid(at, @last_chance(at, @chains_from(at, day)[0].0), day)
}

// A week from when everything could have come, or less if something ends before then.
fn Board.days_for_lapses(self, dates: Dates) -> List<Int> {
  var applied: List<Int> = [0, 0, 0, 0], first: Int = max(@today, dates.chosen_day else 0)
  var ends: List<Int> = [dates.chosen_day else 999, dates.deadline else 999]
  for at in places.sorted_by(at => ranks[at]) {
    applied[at] = @soonest(at, applied)
    first = max(first, @issued(at, applied[at]))
    if not @is_needed(at) { ends.push(@issued(at, 0) + @lifespan(at) - 1) }
  }

  days_from(first, first + 6).filter(day => not ends.any(end => first <= end < day))
}

// Those that never last are named, and so are those that sometimes do, if that's never together.
fn Board.expect_same_lapses(self, lapsed: [Lapse], dates: Dates) {
  days = @days_for_lapses(dates)
  hopeful = places.filter(at => days.any(day => @can_last(at, day)))
  do_agree = days.any(day => hopeful.all(at => @can_last(at, day)))
  expect lapsed.map(it => it.card.id - 1).sorted() == places.filter(at => {
    not hopeful.has(at) or (not do_agree and not days.all(day => @can_last(at, day)))
  })

  for lapse in lapsed {
    at = lapse.card.id - 1
    day = days.first_where(it => not @can_last(at, it)) else panic("it runs out")
    chains = @chains_from(at, day)
    (due, first_end) = chains[0]
    expect (lapse.cause is :weekend) == (due == day)
    @expect_true_reason(lapse, day, @last_chance(at, due))
    (:slow_chain(end) | :missed_submission(end, _)) = lapse.cause else continue
    expect chains.has((due, end.id - 1))

    // Two chains may be as slow only because the quicker meets a weekend, which isn't a tie.
    expect end.id - 1 == first_end or @papers.any(it => it.terms.is_weekdays_only)
  }
}

// `applied` is the last day to apply for the paper that still allows a submission on `day`.
fn Board.expect_true_reason(self, lapse: Lapse, day: Int, applied: Int) {
  at = lapse.card.id - 1
  reason = reasons.of_lapse(lapse)
  expect not @is_valid(at, applied, day)
  (:slow_chain(end_card) | :missed_submission(end_card, _)) = lapse.cause else {
    expect reason.ends_with("It can’t be applied for at weekends.")
      and @is_shut(at, day - @wait(at))
    return
  }

  end = end_card.id - 1
  var days_applied: List<Int> = [0, 0, 0, 0]
  for it in places.sorted_by(it => ranks[it]) {
    days_applied[it] = if it == at { applied } else { @soonest(it, days_applied) }
  }

  expect reason
    == if @is_valid(at, applied, @issued(end, days_applied[end])) {
      "{at} must come in time for {end}, and would run out before a submission on {long(day)}."
    } else {
      "{at} would run out before {end} could come."
    }
}

fn Board.expect_same_plan(self, dates: Dates) {
  outlook = outlooks.of(bundle_of(@papers, dates), @today)
  first_possible = days_from(@today, @today + days_tried).first_where(day => {
    day == (dates.chosen_day else day)
      and day <= (dates.deadline else day)
      and not @ways_for(day).is_empty()
  })

  expect outlook.plan()?.day == first_possible
  plan = outlook.plan() else {
    :no_window(found, lapsed) = outlook else panic("with no plan there are conflicts")
    expect found.size + lapsed.size > 0
    @expect_same_lapses(lapsed, dates)
    return
  }

  ways = @ways_for(plan.day)
  last_spare_day = min(plan.day + dates.spare_days, dates.deadline else 999)
  var planned = List.filled(4, Int(@today))
  for at in places.sorted_by(at => ranks[at]) {
    if not @is_needed(at) { continue }
    latest = ways.map(way => way[at]).max() else panic("there's a way")
    soonest = @soonest(at, planned)
    planned[at] = days_from(soonest, latest)
        .first_where(day => not @is_shut(at, day) and @is_valid(at, day, last_spare_day))
      else latest

    apply = plan.timings.first_where(it => it.id == at + 1)?.apply else panic("it's needed")
    expect (apply.soonest, apply.best, apply.latest) == (soonest, planned[at], latest)
  }

  expect ways.has(planned)
}

fn Board.expect_same_plans(self, spare_days: Few, days_ahead: Length) {
  @expect_same_plan(Dates { spare_days })
  @expect_same_plan(Dates { spare_days, chosen_day: @today + days_ahead })
  @expect_same_plan(Dates { spare_days, deadline: @today + days_ahead })
}

test "the plan is the one that trying every timing gives" (
  cards: (Card, Card, Card, Card),
  spare_days: Few,
  days_ahead: Length,
  today: Today,
) {
  board_of(cards, [false, false, false, false], today).expect_same_plans(spare_days, days_ahead)
}

test "so it is when some papers can be applied for on weekdays only" (
  cards: (Card, Card, Card, Card),
  ticks: (Bool, Bool, Bool, Bool),
  spare_days: Few,
  days_ahead: Length,
  today: Today,
) {
  board_of(cards, [ticks.0, ticks.1, ticks.2, ticks.3], today)
    .expect_same_plans(spare_days, days_ahead)
}

// A chain only ends early around a weekend, so this tries every day of a week, with the cards in a
// chain or beside one.
test "the reason that a conflict gives is true, whichever day is chosen" (
  cards: (Card, Card, Card, Card),
  ticks: (Bool, Bool, Bool, Bool),
  today: Today,
) {
  var board = board_of(cards, [ticks.0, ticks.1, ticks.2, ticks.3], today)
  for at in [0, 1] { board.papers[at].progress = :needed }
  if not board.papers[0].terms.needs.has(2) { board.papers[0].terms.needs.push(2) }
  for chosen_day in today + 3..today + 10 {
    dates = Dates { chosen_day }
    if outlooks.of(bundle_of(board.papers, dates), today) is :no_window(_, lapsed) {
      board.expect_same_lapses(lapsed, dates)
    }
  }
}
