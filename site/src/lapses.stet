// A paper that others need has to come early, and may run out while they're awaited. Months differ
// in length, and weekends fall differently, so it may last until one submission date and not until
// the next.
import ./bundles { Bundle }
import ./chains { Chained }
import ./conflicts { Limit }
import ./days { Day, weekday_of }
import ./requirements { Requirement }

// The paper of `card` would run out before that of `end` could come. Or it would outlast that, and
// miss only the submission on `missed_day`. With no `end`, it's just the weekend that makes it come
// too early.
pub data Lapse { card: Requirement, end: Requirement?, missed_day: Day? = none }

pub fn Lapse.blames(self, card: Requirement) -> Bool { card == @card or @end == card }

// The submission dates that are tried, which include both ends.
pub data Search { first: Day, last: Day }

const most_days_ahead = 365

// A limit that ends before the first day has a conflict of its own, so it doesn't end the search.
pub fn search_within(limits: [Limit]) -> Search {
  proved require limits.size > 0 and every it in limits { it.days.first <= chains.last_day_to_come }
  claim every it in limits { it.days.first <= result.first }
  claim any it in limits { it.days.first == result.first }
  claim result.first <= result.last <= result.first + 365
  claim every it in limits { it.days.has(result.first) == it.days.has(result.last) }
  claim result.last == result.first + 365 or any it in limits { it.days.last == result.last }

  first = limits.map(it => it.days.first).max() else panic("today is always a limit")
  var last: Day = first + most_days_ahead
  for limit in limits {
    if limit.days.last is some(end) and first <= end < last { last = end }
  }

  Search { first, last }
}

// The first day until which all of these papers can last.
pub fn Search.first_day_for(self, chained: [Chained]) -> Day? {
  proved require every it in chained { it.could_end_from(@first) }
  claim if result is some(day) { @has(day) and all_last_until(chained, day) }
  claim every day: Day {
    if @has(day) and all_last_until(chained, day) { result is some(found) and found <= day }
  }

  for day in @first..@last + 1 {
    if chained.all(it => it.can_last_until(day)) { return day }
  }

  none
}

// A paper that lasts until some days and not others is only to blame if those like it never agree.
pub fn find(bundle: Bundle, chained: [Chained], search: Search) -> List<Lapse> {
  proved require every it in chained {
    it.could_end_from(search.first)
      and it.ends_within(bundle.requirements.size)
      and it.leaves_time(chained)
  }

  proved require search.first <= search.last <= chains.last_day_to_come + 365
  claim if result.is_empty() {
    any day: Day { search.has(day) and all_last_until(chained, day) }
  }

  // Each that's named runs out on some day that was tried, and none that does on all is left out.
  claim every lapse in result {
    any it in chained { lapse.is_of(it) and search.has_a_day(it, false) }
  }

  claim every it in chained {
    search.has_a_day(it, true) or any lapse in result { lapse.card == it.card }
  }

  hopeful = search.select(chained, lasts: true)
  at_risk = search.select(chained, lasts: false)
  agreed = search.first_day_for(hopeful)
  blamed = at_risk.filter(it => agreed is none or not hopeful.has(it))

  prove every it in chained { search.has_a_day(it, it.can_last_until(search.first)) }
  prove if blamed.is_empty() { all_last_until(chained, agreed else search.first) }
  prove every it in chained { search.has_a_day(it, true) or blamed.has(it) }
  blamed.map(it => lapse_of(it, chained, bundle, search))
}

// It goes by the first day on which the paper runs out, since on another its chain may be quicker.
fn lapse_of(one: Chained, chained: [Chained], bundle: Bundle, search: Search) -> Lapse {
  proved require one.could_end_from(search.first) and search.has_a_day(one, false)
  proved require one.ends_within(bundle.requirements.size)
  proved require search.last <= chains.last_day_to_come + 365
    and every it in chained { it.could_end_from(search.first) and it.leaves_time(chained) }
  claim result.is_of(one)

  day = search.first_day_when(one, false) else panic("it runs out on some day")
  tail = one.tails[weekday_of(day)]
  if tail.days == 0 { return Lapse { card: one.card, end: none } }

  // The paper comes as late as that day allows, and the others follow it as soon as they can.
  end = bundle.requirements[tail.end]
  terms = one.card.paper.terms
  valid = terms.validity_from(one.last_day_to_apply(day) + terms.wait.days())
  for at, arrival in chains.arrivals(chained, one.card.id, day) {
    if chained[at].card.id == end.id and valid.ends_before(arrival) {
      return Lapse { card: one.card, end }
    }
  }

  Lapse { card: one.card, end, missed_day: day }
}

// The papers that last until some day of the search, or else those that don't on some day.
fn Search.select(self, chained: [Chained], lasts: Bool) -> List<Chained> {
  proved require every it in chained { it.could_end_from(@first) }
  claim every it in result { chained.has(it) and @has_a_day(it, lasts) }
  claim every it in chained { result.has(it) or not @has_a_day(it, lasts) }

  chained.filter(it => @first_day_when(it, lasts) is not none)
}

fn Search.first_day_when(self, one: Chained, lasts: Bool) -> Day? {
  proved require one.could_end_from(@first)
  claim (result is not none) == @has_a_day(one, lasts)
  claim if result is some(day) { @has(day) and one.can_last_until(day) == lasts }

  for day in @first..@last + 1 {
    if one.can_last_until(day) == lasts { return day }
  }

  none
}

pub spec fn Lapse.is_of(self, one: Chained) -> Bool {
  @card == one.card
    and @card.paper.progress is :needed
    and (if @missed_day is some(day) {
      one.could_end_by(day) and not one.can_last_until(day)
    } else {
      true
    })
    and if @end is none {
      @card.paper.terms.is_weekdays_only
    } else {
      any tail in one.tails { tail.days > 0 }
    }
}

pub spec fn Search.has(self, day: Day) -> Bool { @first <= day <= @last }

pub spec fn Search.has_a_day(self, one: Chained, lasts: Bool) -> Bool {
  any day: Day {
    @has(day) and one.could_end_by(day) and one.can_last_until(day) == lasts
  }
}

pub spec fn all_last_until(chained: [Chained], day: Day) -> Bool {
  every it in chained { it.could_end_by(day) and it.can_last_until(day) }
}
