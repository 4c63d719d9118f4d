// Works out what the links do to each paper on the board: how soon it can come, and how much
// waiting has to follow it.
import ./bundles { Bundle }
import ./days { Day, EnteredDay, Period }
import ./links
import ./requirements { Requirement }

// `reach` has the days on which the card's paper could be valid, counting those that it waits for.
// The slowest chain of papers that wait for it takes `days_after`, and ends with the requirement at
// `end` in the bundle.
pub data Chained { card: Requirement, reach: Period, days_after: Size = 0, end: Size }

pub fn Chained.waits_for(self, other: Chained) -> Bool {
  @card.paper.waits_for(other.card.id, other.card.paper)
}

// The time from applying for the paper until the last of its chain has come.
pub fn Chained.days_to_end(self) -> Int { @card.paper.terms.wait.days() + @days_after }

// Whether the paper is still valid on the day, if it comes as late as its chain allows. One that's
// been applied for can't be timed, so its reach says all that there is to say.
pub fn Chained.can_last_until(self, day: Day) -> Bool {
  @card.paper.progress is not :needed
    or not @card.paper.terms.validity_from(day - @days_after).ends_before(day)
}

// This is the end of the year 6999, which leaves room in the calendar to draw a timeline.
pub const last_day_to_come = 1_837_169

// Each paper comes after those that it needs. Returns none if the links make a loop, or a chain
// that runs past `last_day_to_come`.
pub fn of(bundle: Bundle, today: EnteredDay) -> List<Chained>? {
  var all = List<Chained>()
  for card in try links.in_turn(bundle.requirements) {
    end = bundle.requirements.find(card) else panic("putting them in turn makes none up")
    all.push(Chained { card, reach: try reach_after(all, card, today), end })
  }

  for at in reverse 0..all.size {
    followers = all[at + 1..].filter(it => it.waits_for(all[at]))
    if followers.min_by(it => (-it.days_to_end(), it.end)) is some(slowest) {
      all[at].days_after = slowest.days_to_end()
      all[at].end = slowest.end
    }
  }

  all
}

fn reach_after(earlier: [Chained], card: Requirement, today: EnteredDay) -> Period? {
  paper = card.paper
  alone = paper.reach(today)
  awaited = earlier.filter(it => paper.waits_for(it.card.id, it.card.paper))
  last_arrival = awaited.map(it => it.reach.first).max() else return alone
  first = max(alone.first, last_arrival + paper.terms.wait.days())
  if first > last_day_to_come { return none }
  Period { first, last: none }
}
