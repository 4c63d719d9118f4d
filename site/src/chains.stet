// Works out what the links do to each paper on the board: how soon it can come, and how much
// waiting has to follow it.
import ./bundles { Bundle }
import ./days { Day, EnteredDay, Period }
import ./links
import ./requirements { Requirement }

// `reach` has the days on which the card's paper could be valid, counting those that it waits for.
// The slowest chain of papers that wait for it takes `days_after`, and ends with the requirement at
// `end` in the bundle.
pub data Chained { card: Requirement, reach: Period, days_after: Size = 0, end: Size }

pub fn Chained.waits_for(self, other: Chained) -> Bool {
  @card.paper.waits_for(other.card.id, other.card.paper)
}

// The time from applying for the paper until the last of its chain has come.
pub fn Chained.days_to_end(self) -> Int { @card.paper.terms.wait.days() + @days_after }

// Whether the paper is still valid on the day, if it comes as late as its chain allows. One that's
// been applied for can't be timed, so its reach says all that there is to say.
pub fn Chained.can_last_until(self, day: Day) -> Bool {
  proved require @could_end_by(day)

  @card.paper.progress is not :needed
    or not @card.paper.terms.validity_from(day - @days_after).ends_before(day)
}

// This is the end of the year 6999, which leaves room in the calendar to draw a timeline.
pub const last_day_to_come = 1_837_169

// Each paper comes after those that it needs. Returns none if the links make a loop, or a chain
// that runs past `last_day_to_come`.
pub fn of(bundle: Bundle, today: EnteredDay) -> List<Chained>? {
  claim if result is some(all) { are_of(all, bundle) and are_timed(all, today) }
  claim if result is none {
    links.has_loop(bundle.requirements)
      or (bundle.requirements.size > 250
        and any it in bundle.requirements { not it.paper.terms.needs.is_empty() })
  }

  var all = try reach_each(try links.in_turn(bundle.requirements), bundle, today)
  add_days_after(edit all)
  all
}

fn reach_each(cards: [Requirement], bundle: Bundle, today: EnteredDay) -> List<Chained>? {
  proved require is_permutation(cards, bundle.requirements) and links.are_in_turn(cards)
  claim if result is some(all) {
    are_of(all, bundle)
      and are_in_turn(all)
      and every it in all { it.comes_soonest(all, today) and it.days_after == 0 }
  } else {
    cards.size > 250 and any it in cards { not it.paper.terms.needs.is_empty() }
  }

  var all = List<Chained>()
  for at, card in cards {
    invariant all.size == at and every place, it in all { it.card == cards[place] }
    invariant every it in all {
      it.comes_soonest(all, today) and it.days_after == 0 and it.end < cards.size
    }

    // No paper opens after the last day that can be entered, or takes more than 999 weeks.
    invariant every it in all { it.reach.first <= 84_005 + 6993 * at }

    end = bundle.requirements.find(card) else panic("putting them in turn makes none up")
    all.push(Chained { card, reach: try reach_after(all, card, today), end })
  }

  all
}

// It works back from the ends of the chains, so each paper's followers are done before it is.
fn add_days_after(edit all: List<Chained>) {
  proved require are_in_turn(all) and every it in all { it.days_after == 0 }
  proved require every it in all {
    every other in all {
      if it.waits_for(other) {
        other.reach.first + it.card.paper.terms.wait.days() <= it.reach.first
      }
    }
  }

  claim all.size == old all.size
  claim every at, it in all {
    it.card == (old all)[at].card and it.reach == (old all)[at].reach
  }

  claim every it in all {
    it.leaves_time(all) and any other in old all { it.end == other.end }
  }

  for at in reverse 0..all.size {
    invariant every place, it in all {
      it.card == (old all)[place].card and it.reach == (old all)[place].reach
    }

    invariant every place in 0..at { all[place].days_after == 0 }
    invariant every it in all {
      any other in old all { it.end == other.end }
    }

    invariant every place in at..all.size { all[place].leaves_time(all) }

    followers = all[at + 1..].filter(it => it.waits_for(all[at]))
    if followers.min_by(it => (-it.days_to_end(), it.end)) is some(slowest) {
      all[at].days_after = slowest.days_to_end()
      all[at].end = slowest.end
    }
  }
}

fn reach_after(earlier: [Chained], card: Requirement, today: EnteredDay) -> Period? {
  claim if result is some(reach) {
    Chained { card, reach, end: 0 }.comes_soonest(earlier, today)
  }

  paper = card.paper
  alone = paper.reach(today)
  awaited = earlier.filter(it => paper.waits_for(it.card.id, it.card.paper))
  last_arrival = awaited.map(it => it.reach.first).max() else return alone
  first = max(alone.first, last_arrival + paper.terms.wait.days())
  if first > last_day_to_come { return none }
  Period { first, last: none }
}

pub spec fn Chained.could_end_by(self, day: Int) -> Bool { @reach.first + @days_after <= day }

pub spec fn are_of(all: [Chained], bundle: Bundle) -> Bool {
  is_permutation(all.map(it => it.card), bundle.requirements)
    and every it in all { it.end < bundle.requirements.size }
}

pub spec fn are_timed(all: [Chained], today: EnteredDay) -> Bool {
  are_in_turn(all) and every it in all { it.comes_soonest(all, today) and it.leaves_time(all) }
}

pub spec fn are_in_turn(all: [Chained]) -> Bool {
  every later in 0..all.size {
    every at in 0..=later { not all[at].card.paper.needs(all[later].card.id) }
  }
}

pub spec fn Chained.comes_soonest(self, all: [Chained], today: EnteredDay) -> Bool {
  alone = @card.paper.reach(today)
  wait = @card.paper.terms.wait.days()
  @reach.last == alone.last
    and alone.first <= @reach.first <= last_day_to_come
    and (every other in all {
      if @waits_for(other) { other.reach.first + wait <= @reach.first }
    })
    and (@reach.first == alone.first or any other in all {
      @waits_for(other) and other.reach.first + wait == @reach.first
    })
}

pub spec fn Chained.leaves_time(self, all: [Chained]) -> Bool {
  (every other in all {
    if other.waits_for(self) { other.days_to_end() <= @days_after }
  })
    and (@days_after == 0
      or any other in all { other.waits_for(self) and other.days_to_end() == @days_after })
    and any other in all { @reach.first + @days_after <= other.reach.first }
}

pub proof fn have_the_same_papers(all: [Chained], bundle: Bundle) {
  require are_of(all, bundle)
  claim is_permutation(
    all.map(it => (it.card.id, it.card.paper)),
    bundle.requirements.map(it => (it.id, it.paper)),
  )

  cards = all.map(it => it.card)
  permutation_map(cards, bundle.requirements, it => (it.id, it.paper))
  prove all.map(it => (it.card.id, it.card.paper)) == cards.map(it => (it.id, it.paper))
}
