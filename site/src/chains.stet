// Works out what the links do to each paper on the board: how soon it can come, and how much
// waiting has to follow it.
import ./bundles { Bundle }
import ./days { Day, EnteredDay, Period, Weekday, weekday_of }
import ./links
import ./requirements { Requirement }

// The slowest chain of papers that wait for one. It takes `days`, counting those that are lost to
// weekends, and ends with the requirement at `end` in the bundle.
pub data Tail { days: Size = 0, end: Size }

// The weekends that a chain meets depend on when it has to end, so there's a tail for each day of
// the week on which the bundle may be submitted.
pub type Tails = List<Tail> where it.size == 7

// `reach` has the days on which the card's paper could be valid, counting those that it waits for.
pub data Chained { card: Requirement, reach: Period, tails: Tails }

pub fn Chained.waits_for(self, other: Chained) -> Bool {
  @card.paper.waits_for(other.card.id, other.card.paper)
}

// The least time from applying for the paper until a submission on that day of the week.
pub fn Chained.days_to_end(self, weekday: Weekday) -> Int {
  terms = @card.paper.terms
  waits = terms.wait.days() + @tails[weekday].days
  waits + terms.days_since_open((weekday - waits).floor_mod(7))
}

pub fn Chained.last_day_to_apply(self, submit_on: Day) -> Int {
  spec terms = @card.paper.terms
  spec by_waits = submit_on - @tails[weekday_of(submit_on)].days - terms.wait.days()
  claim by_waits - 2 <= result <= by_waits and not terms.is_shut(result)
  claim every day in result + 1..=by_waits { terms.is_shut(day) }

  submit_on - @days_to_end(weekday_of(submit_on))
}

// As late as the paper can come for a submission on that day. Only one that's needed can be put
// off. It's inline, since a search asks it of every paper on every day.
pub inline fn Chained.latest_arrival(self, submit_on: Day) -> Day {
  proved require @could_end_by(submit_on)

  if @card.paper.progress is not :needed { return @reach.first }
  @last_day_to_apply(submit_on) + @card.paper.terms.wait.days()
}

// Whether the paper is still valid on the day, if it comes as late as its chain allows. One that's
// been applied for can't be timed, so its reach says all that there is to say.
pub fn Chained.can_last_until(self, day: Day) -> Bool {
  proved require @could_end_by(day)

  @card.paper.progress is not :needed
    or not @card.paper.terms.validity_from(@latest_arrival(day)).ends_before(day)
}

// This is the end of the year 6999, which leaves room in the calendar to draw a timeline.
pub const last_day_to_come = 1_837_169

// Each paper comes after those that it needs. Returns none if the links make a loop, or a chain
// that runs past `last_day_to_come`.
pub fn of(bundle: Bundle, today: EnteredDay) -> List<Chained>? {
  claim if result is some(all) { are_of(all, bundle) and are_timed(all, today) }
  claim if result is none {
    links.has_loop(bundle.requirements)
      or (bundle.requirements.size > 250
        and any it in bundle.requirements { not it.paper.terms.needs.is_empty() })
  }

  var all = try reach_each(try links.in_turn(bundle.requirements), bundle, today)
  add_tails(edit all)
  all
}

fn reach_each(cards: [Requirement], bundle: Bundle, today: EnteredDay) -> List<Chained>? {
  proved require is_permutation(cards, bundle.requirements) and links.are_in_turn(cards)
  claim if result is some(all) {
    are_of(all, bundle)
      and are_in_turn(all)
      and every it in all { it.comes_soonest(all, today) and it.has_no_tail() }
  } else {
    cards.size > 250 and any it in cards { not it.paper.terms.needs.is_empty() }
  }

  var all = List<Chained>()
  for at, card in cards {
    invariant all.size == at and every place, it in all { it.card == cards[place] }

    // A paper's reach is settled as it's added, since all that it waits for are there already.
    invariant every it in all {
      it.comes_soonest(all, today) and it.has_no_tail() and it.ends_within(cards.size)
    }

    // No paper opens after the last day that can be entered, or takes more than 999 weeks and a
    // weekend.
    invariant every it in all { it.reach.first <= 84_005 + 6995 * at }

    end = bundle.requirements.find(card) else panic("putting them in turn makes none up")
    reach = try reach_after(all, card, today)
    all.push(Chained { card, reach, tails: List.filled(7, Tail { end }) })
  }

  all
}

// It works back from the ends of the chains, so each paper's followers are done before it is.
fn add_tails(edit all: List<Chained>) {
  proved require are_in_turn(all)
    and every it in all { it.has_no_tail() and it.ends_within(all.size) }
  proved require every it in all { it.starts_when_open() and it.reach.first <= last_day_to_come }
  proved require every it in all {
    every other in all {
      if it.waits_for(other) {
        other.reach.first + it.card.paper.terms.wait.days() <= it.reach.first
      }
    }
  }

  claim all.size == old all.size
  claim every at, it in all {
    it.card == (old all)[at].card and it.reach == (old all)[at].reach
  }

  claim every it in all { it.leaves_time(all) and it.ends_within(all.size) }

  for at in reverse 0..all.size {
    invariant every place, it in all {
      it.card == (old all)[place].card and it.reach == (old all)[place].reach
    }

    invariant every place in 0..at { all[place].has_no_tail() }
    invariant every it in all { it.ends_within(all.size) }
    invariant every place in at..all.size { all[place].leaves_time(all) }

    followers = all[at + 1..].filter(it => it.waits_for(all[at]))
    if followers.is_empty() { continue }
    tails = slowest_tails(followers)

    // Each follower can start after this paper comes, and still end by any day on which everything
    // could have come.
    prove every it in followers {
      it.leaves_time(all)
        and all[at].reach.first + it.card.paper.terms.wait.days() <= it.reach.first
        and it.card.paper.progress is :needed
    }

    // So this paper's chains can too.
    prove every day: Day {
      all[at].reach.first + tails[weekday_of(day)].days <= day
        or any it in old all { day < it.reach.first }
    }

    all[at].tails = tails
    prove every day: Day {
      all[at].could_end_by(day) or any it in all { day < it.reach.first }
    }

    prove all[at].leaves_time(all)
  }
}

fn slowest_tails(followers: [Chained]) -> Tails {
  proved require followers.size > 0
    and every it in followers { it.could_end_from(last_day_to_come) }
  claim never panics
  claim every weekday, tail in result {
    (every it in followers { it.days_to_end(weekday) <= tail.days }) and any it in followers {
      it.days_to_end(weekday) == tail.days and it.tails[weekday].end == tail.end
    }
  }

  // So any paper that they wait for can come in time, if they can.
  claim every day: Day {
    any it in followers {
      not it.could_end_by(day)
        or it.card.paper.progress is not :needed
        or it.reach.first - it.card.paper.terms.wait.days() + result[weekday_of(day)].days <= day
    }
  }

  var tails = List<Tail>()
  for weekday in 0..7 { tails.push(slowest_tail(followers, weekday)) }
  tails
}

fn slowest_tail(followers: [Chained], weekday: Weekday) -> Tail {
  proved require followers.size > 0
    and every it in followers { it.could_end_from(last_day_to_come) }
  claim never panics

  slowest = followers.min_by(it => (-it.days_to_end(weekday), it.tails[weekday].end))
    else panic("there's a follower")

  // The Monday after the last day to come is six days later. That bounds the chain's length.
  prove slowest.could_end_by(last_day_to_come + 6 + weekday)
  Tail { days: slowest.days_to_end(weekday), end: slowest.tails[weekday].end }
}

fn reach_after(earlier: [Chained], card: Requirement, today: EnteredDay) -> Period? {
  claim if result is some(reach) {
    Chained { card, reach, tails: List.filled(7, Tail { end: 0 }) }.comes_soonest(earlier, today)
  }

  paper = card.paper
  alone = paper.reach(today)
  awaited = earlier.filter(it => paper.waits_for(it.card.id, it.card.paper))
  last_arrival = awaited.map(it => it.reach.first).max() else return alone
  first = max(alone.first, paper.terms.arrival_after(last_arrival))
  if first > last_day_to_come { return none }
  Period { first, last: none }
}

pub spec fn Chained.could_end_by(self, day: Day) -> Bool {
  @starts_when_open() and @reach.first + @tails[weekday_of(day)].days <= day
}

pub spec fn Chained.could_end_from(self, first: Day) -> Bool {
  every day: Day { day < first or @could_end_by(day) }
}

spec fn Chained.starts_when_open(self) -> Bool {
  terms = @card.paper.terms
  @card.paper.progress is not :needed or not terms.is_shut(@reach.first - terms.wait.days())
}

spec fn Chained.has_no_tail(self) -> Bool {
  every tail in @tails { tail.days == 0 }
}

pub spec fn Chained.ends_within(self, size: Int) -> Bool {
  every tail in @tails { tail.end < size }
}

pub spec fn are_of(all: [Chained], bundle: Bundle) -> Bool {
  is_permutation(all.map(it => it.card), bundle.requirements)
    and every it in all { it.ends_within(bundle.requirements.size) }
}

pub spec fn are_timed(all: [Chained], today: EnteredDay) -> Bool {
  are_in_turn(all) and every it in all { it.comes_soonest(all, today) and it.leaves_time(all) }
}

pub spec fn are_in_turn(all: [Chained]) -> Bool {
  every later in 0..all.size {
    every at in 0..=later { not all[at].card.paper.needs(all[later].card.id) }
  }
}

pub spec fn Chained.comes_soonest(self, all: [Chained], today: EnteredDay) -> Bool {
  alone = @card.paper.reach(today)
  wait = @card.paper.terms.wait.days()
  @reach.last == alone.last
    and alone.first <= @reach.first <= last_day_to_come
    and @starts_when_open()
    and (every other in all {
      if @waits_for(other) { other.reach.first + wait <= @reach.first }
    })
    and (@reach.first == alone.first or any other in all {
      @waits_for(other)
        and @card.paper.terms.first_open_day(other.reach.first) + wait == @reach.first
    })
}

pub spec fn Chained.leaves_time(self, all: [Chained]) -> Bool {
  (every day: Day {
    @could_end_by(day) or any other in all { day < other.reach.first }
  })
    and every weekday, tail in @tails {
      (every other in all {
        if other.waits_for(self) { other.days_to_end(weekday) <= tail.days }
      })
        and (tail.days == 0 or any other in all {
          other.waits_for(self) and other.days_to_end(weekday) == tail.days
        })
    }
}

pub proof fn have_the_same_papers(all: [Chained], bundle: Bundle) {
  require are_of(all, bundle)
  claim is_permutation(
    all.map(it => (it.card.id, it.card.paper)),
    bundle.requirements.map(it => (it.id, it.paper)),
  )

  cards = all.map(it => it.card)
  permutation_map(cards, bundle.requirements, it => (it.id, it.paper))
  prove all.map(it => (it.card.id, it.card.paper)) == cards.map(it => (it.id, it.paper))
}
