// A paper is one certificate or check. This file says when each is valid, or could be.
import json { Json }
import ./days { Day, EnteredDay, Lifespan, Period, Wait, Weekday, friday, weekday_of }

pub type Money = Decimal(2)
pub type Cost = Money where 0 <= it <= 1_000_000_000, "Enter an amount such as 120 or 49.50."

// What the coach has found out about a paper. One with no lifespan never runs out, and `opens` is
// the first day on which it can be applied for. `needs` has the ids of the requirements whose
// papers have to come first.
pub data Terms {
  name: Text,
  wait: Wait,
  cost: Cost = 0,
  lifespan: Lifespan? = none,
  opens: EnteredDay? = none,
  note: Text = "",
  needs: List<Int> = [],
  is_weekdays_only: Bool = false,
}

// A date that the office has promised takes the place of the usual wait.
pub data Application { day: EnteredDay, promised: EnteredDay? = none }

// A last day that's printed on the paper takes the place of the usual lifespan.
pub data Issue { day: EnteredDay, printed_end: EnteredDay? = none }
  where (printed_end else day) >= day

pub type Progress = needed | applied(Application) | held(Issue) | submitted(Issue, EnteredDay)

pub data Paper {
  key id: Int,
  terms: Terms,
  progress: Progress = :needed,
  is_unobtainable: Bool = false,
}

pub Paper is Json

pub table Stage | title: Str {
  needed        | "Needed"
  applied       | "Applied for"
  held          | "Held"
  submitted     | "Submitted"
}

pub fn Paper.stage(self) -> Stage { @progress.stage() }

pub fn Progress.stage(self) -> Stage {
  match self {
    :needed => :needed
    :applied(_) => :applied
    :held(_) => :held
    :submitted(_, _) => :submitted
  }
}

// Returns none until the paper has come.
pub fn Paper.issue(self) -> Issue? {
  match @progress {
    :held(issue) | :submitted(issue, _) => issue
    else => none
  }
}

pub fn Paper.is_in_hand(self) -> Bool { @issue() is not none and not @is_unobtainable }

pub fn Paper.submitted_on(self) -> EnteredDay? {
  if @progress is :submitted(_, day) { day } else { none }
}

// A paper that has been applied for, or has come, wasn't unobtainable after all. Correcting its
// dates, or going back to needing it, shows no such thing.
pub fn Paper.is_unmarked_by(self, move_to: Stage) -> Bool {
  @is_unobtainable and move_to != :needed and move_to != @stage()
}

pub fn Paper.record(edit self, progress: Progress) {
  claim if progress is :needed or @stage() == old @stage() {
    @is_unobtainable == old @is_unobtainable
  } else {
    not @is_unobtainable
  }

  claim self == Paper { ..old self, progress, is_unobtainable: @is_unobtainable }

  if @is_unmarked_by(progress.stage()) { @is_unobtainable = false }
  @progress = progress
}

pub fn Terms.validity_from(self, issued: Day) -> Period {
  Period { first: issued, last: @lifespan.map(lifespan => lifespan.last_day(issued)) }
}

pub fn Terms.validity(self, issue: Issue) -> Period {
  last = issue.printed_end else return @validity_from(issue.day)
  Period { first: issue.day, last }
}

pub fn Terms.due(self, application: Application) -> Day {
  if application.promised is some(day) { day } else { application.day + @wait.days() }
}

// Whether the paper can be applied for on that day of the week.
fn Terms.is_open_on(self, weekday: Weekday) -> Bool { not @is_weekdays_only or weekday <= friday }

pub spec fn Terms.is_shut(self, day: Int) -> Bool { @is_weekdays_only and days.is_weekend(day) }

pub spec fn Terms.next_open_day(self, day: Int) -> Int {
  if not @is_shut(day + 1) { day + 1 } else if not @is_shut(day + 2) { day + 2 } else { day + 3 }
}

pub fn Terms.first_open_day(self, from: Day) -> Day {
  claim from <= result <= from + 2 and not @is_shut(result)
  claim every day in from..result { @is_shut(day) }

  weekday = weekday_of(from)
  if @is_open_on(weekday) { from } else { from + 7 - weekday }
}

// The soonest that the paper can come, if it has to wait for one that comes on that day.
pub fn Terms.arrival_after(self, awaited: Day) -> Int { @first_open_day(awaited) + @wait.days() }

// How far back the last open day is, from that day of the week.
pub fn Terms.days_since_open(self, weekday: Weekday) -> Size {
  if @is_open_on(weekday) { 0 } else { weekday - friday }
}

pub fn Terms.first_day_to_apply(self, today: EnteredDay) -> EnteredDay {
  @first_open_day(max(today, @opens else today))
}

// Links count only while the paper that has them is still needed.
pub fn Paper.needs(self, requirement_id: Int) -> Bool {
  @progress is :needed and @terms.needs.has(requirement_id)
}

// `other` is the paper that's on the board for that requirement.
pub fn Paper.waits_for(self, requirement_id: Int, other: Paper) -> Bool {
  @needs(requirement_id) and other.issue() is none
}

pub fn Paper.is_late(self, today: Day) -> Bool {
  claim result
    == (@progress is :applied(it) and (it.promised else (it.day + @terms.wait.days())) < today)

  @progress is :applied(application) and @terms.due(application) < today
}

// Only a paper that has come is valid. A forecast never counts.
pub fn Paper.is_valid_on(self, day: Day) -> Bool {
  claim if @progress is :needed | :applied(_) or @is_unobtainable { not result }
  claim if @issue() is some(issue) and not @is_unobtainable {
    last = issue.printed_end else (@terms.lifespan?.last_day(issue.day) else day)
    result == (issue.day <= day <= last)
  }

  issue = @issue() else return false
  not @is_unobtainable and @terms.validity(issue).has(day)
}

// The days on which the paper could be valid, if it waited for no other. For one that's still
// needed they have no end, since its application can be put off. One that's late is expected today.
pub fn Paper.reach(self, today: EnteredDay) -> Period {
  claim result.has(result.first)

  match @progress {
    :needed => Period { first: @terms.first_day_to_apply(today) + @terms.wait.days(), last: none }
    :applied(application) => @terms.validity_from(max(today, @terms.due(application)))
    :held(issue) | :submitted(issue, _) => @terms.validity(issue)
  }
}
