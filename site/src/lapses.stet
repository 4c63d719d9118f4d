// A paper that others need has to come early, and may run out while they're awaited. Months differ
// in length, and weekends fall differently, so it may last until one submission date and not until
// the next.
import ./bundles { Bundle, Dates }
import ./chains { Chained }
import ./conflicts { Limit }
import ./days { Day, weekday_of }
import ./requirements { Requirement }

// Why a paper can't last. `end` is the requirement that ends its slowest chain.
pub type Cause =
  | weekend  // No wait follows it, and it has to come early only because its office is shut.
  | slow_chain(end: Requirement)  // It would run out before `end` could come.
  | missed_submission(end: Requirement, day: Day)  // It would be valid then, but not on `day`.

pub data Lapse { card: Requirement, cause: Cause }

// The paper that can't last, and then any that ends its chain.
pub fn Lapse.cards(self) -> List<Requirement> {
  match @cause {
    :weekend => [@card]
    :slow_chain(end) | :missed_submission(end, _) => [@card, end]
  }
}

pub fn Lapse.blames(self, card: Requirement) -> Bool {
  card == @card or (@cause is :slow_chain(end) | :missed_submission(end, _) and card == end)
}

// Whether it's worth offering to change the coach's own dates.
pub fn Lapse.may_be_due_to(self, dates: Dates) -> Bool {
  @cause is :missed_submission(_, _)
    and (dates.chosen_day is not none or dates.deadline is not none)
}

// What becomes of a paper by a submission date, if it comes as late as its chain allows.
type Fate = lasts | runs_out

// It's inline, since a search asks it of every paper on every day.
inline fn fate(one: Chained, day: Day) -> Fate {
  proved require one.could_end_by(day)

  if one.can_last_until(day) { :lasts } else { :runs_out }
}

// The submission dates that are tried, which include both ends.
pub data Search { first: Day, last: Day }

const most_days_ahead = 365

// No search goes past this, so no plan does.
pub const last_day_to_submit = chains.last_day_to_come + most_days_ahead

// A limit that ends before the first day has a conflict of its own, so it doesn't end the search.
pub fn search_within(limits: [Limit]) -> Search {
  proved require limits.size > 0 and every it in limits { it.days.first <= chains.last_day_to_come }
  claim every it in limits { it.days.first <= result.first }
  claim any it in limits { it.days.first == result.first }
  claim result.first <= result.last <= result.first + 365
  claim every it in limits { it.days.has(result.first) == it.days.has(result.last) }
  claim result.last == result.first + 365 or any it in limits { it.days.last == result.last }

  first = limits.map(it => it.days.first).max() else panic("today is always a limit")
  var last: Day = first + most_days_ahead
  for limit in limits {
    if limit.days.last is some(end) and first <= end < last { last = end }
  }

  Search { first, last }
}

// The first day until which all of these papers can last.
pub fn Search.first_day_for(self, chained: [Chained]) -> Day? {
  proved require every it in chained { it.could_end_from(@first) }
  claim if result is some(day) { @has(day) and all_last_until(chained, day) }
  claim every day: Day {
    if @has(day) and all_last_until(chained, day) { result is some(found) and found <= day }
  }

  for day in @first..@last + 1 {
    if chained.all(it => it.can_last_until(day)) { return day }
  }

  none
}

// A paper that lasts until some days and not others is only to blame if those like it never agree.
pub fn find(bundle: Bundle, chained: [Chained], search: Search) -> List<Lapse> {
  proved require every it in chained {
    it.could_end_from(search.first)
      and it.ends_within(bundle.requirements.size)
      and it.leaves_time(chained)
  }

  proved require search.first <= search.last <= last_day_to_submit
  claim if result.is_empty() {
    any day: Day { search.has(day) and all_last_until(chained, day) }
  }

  // Each that's named runs out on some day that was tried, and none that does on all is left out.
  claim every lapse in result {
    any it in chained { lapse.is_of(it) and search.has_a_day_when(it, :runs_out) }
  }

  claim every it in chained {
    search.has_a_day_when(it, :lasts) or any lapse in result { lapse.card == it.card }
  }

  hopeful = search.papers_with(chained, :lasts)
  at_risk = search.papers_with(chained, :runs_out)
  agreed = search.first_day_for(hopeful)
  blamed = at_risk.filter(it => agreed is none or not hopeful.has(it))

  prove every it in chained { search.has_a_day_when(it, fate(it, search.first)) }
  prove if blamed.is_empty() { all_last_until(chained, agreed else search.first) }
  prove every it in chained { search.has_a_day_when(it, :lasts) or blamed.has(it) }
  blamed.map(it => lapse_of(it, chained, bundle, search))
}

// It goes by the first day on which the paper runs out, since on another its chain may be quicker.
fn lapse_of(one: Chained, chained: [Chained], bundle: Bundle, search: Search) -> Lapse {
  proved require one.could_end_from(search.first) and search.has_a_day_when(one, :runs_out)
  proved require one.ends_within(bundle.requirements.size)
  proved require search.last <= last_day_to_submit
    and every it in chained { it.could_end_from(search.first) and it.leaves_time(chained) }
  claim result.is_of(one)

  day = search.first_day_when(one, :runs_out) else panic("it runs out on some day")
  tail = one.tails[weekday_of(day)]
  if tail.days == 0 { return Lapse { card: one.card, cause: :weekend } }

  // A weekend can make the chain end before that day, while the paper is still valid.
  end = bundle.requirements[tail.end]
  valid = one.card.paper.terms.validity_from(one.latest_arrival(day))
  for at, arrival in arrivals_if_put_off(one, chained, day) {
    if chained[at].card.id == end.id and valid.ends_before(arrival) {
      return Lapse { card: one.card, cause: :slow_chain(end) }
    }
  }

  Lapse { card: one.card, cause: :missed_submission(end, day) }
}

// The soonest that each paper could come, if `put_off` came at its latest for a submission on
// `day`.
fn arrivals_if_put_off(put_off: Chained, all: [Chained], day: Day) -> List<Day> {
  proved require day <= last_day_to_submit
    and every it in all { it.could_end_by(day) and it.leaves_time(all) }
  claim never panics
  claim result.size == all.size
  claim every at, it in all { comes_on(it, result[at], all[..at], result, put_off, day) }

  var found = List<Day>()
  for at, it in all {
    invariant found.size == at and every place, arrival in found {
      arrival + all[place].tails[weekday_of(day)].days <= day
        and comes_on(all[place], arrival, all[..place], found, put_off, day)
    }

    var arrival: Day = if it.card.id == put_off.card.id {
      it.latest_arrival(day)
    } else {
      it.reach.first
    }

    for place, other in all[..at] {
      invariant arrival + it.tails[weekday_of(day)].days <= day
        and comes_on(it, arrival, all[..place], found, put_off, day)

      if it.waits_for(other) {
        arrival = max(arrival, it.card.paper.terms.arrival_after(found[place]))
      }
    }

    found.push(arrival)
  }

  found
}

// The papers that have that fate on some day of the search. A paper may have both.
fn Search.papers_with(self, chained: [Chained], sought: Fate) -> List<Chained> {
  proved require every it in chained { it.could_end_from(@first) }
  claim every it in result { chained.has(it) and @has_a_day_when(it, sought) }
  claim every it in chained { result.has(it) or not @has_a_day_when(it, sought) }

  chained.filter(it => @first_day_when(it, sought) is not none)
}

fn Search.first_day_when(self, one: Chained, sought: Fate) -> Day? {
  proved require one.could_end_from(@first)
  claim (result is not none) == @has_a_day_when(one, sought)
  claim if result is some(day) { @has(day) and one.can_last_until(day) == (sought is :lasts) }

  for day in @first..@last + 1 {
    if fate(one, day) == sought { return day }
  }

  none
}

pub spec fn Lapse.is_of(self, one: Chained) -> Bool {
  has_a_chain = any tail in one.tails { tail.days > 0 }
  @card == one.card and @card.paper.progress is :needed and match @cause {
    :weekend => @card.paper.terms.is_weekdays_only
    :slow_chain(_) => has_a_chain
    :missed_submission(_, day) =>
      has_a_chain and one.could_end_by(day) and not one.can_last_until(day)
  }
}

// It comes no sooner than it could by itself, or after any that it waits for, and no later than it
// must.
spec fn comes_on(
  one: Chained,
  arrival: Day,
  earlier: [Chained],
  found: [Day],
  put_off: Chained,
  day: Day,
) -> Bool {
  terms = one.card.paper.terms
  is_put_off = one.card.id == put_off.card.id and one.card.paper.progress is :needed
  alone = if is_put_off { one.last_day_to_apply(day) + terms.wait.days() } else { one.reach.first }
  one.could_end_by(day)
    and earlier.size <= found.size
    and alone <= arrival
    and (every place, other in earlier {
      if one.waits_for(other) {
        terms.first_open_day(found[place]) + terms.wait.days() <= arrival
      }
    })
    and (arrival == alone or any place, other in earlier {
      one.waits_for(other) and terms.first_open_day(found[place]) + terms.wait.days() == arrival
    })
}

pub spec fn Search.has(self, day: Day) -> Bool { @first <= day <= @last }

spec fn Search.has_a_day_when(self, one: Chained, sought: Fate) -> Bool {
  any day: Day {
    @has(day) and one.could_end_by(day) and one.can_last_until(day) == (sought is :lasts)
  }
}

pub spec fn all_last_until(chained: [Chained], day: Day) -> Bool {
  every it in chained { it.could_end_by(day) and it.can_last_until(day) }
}
