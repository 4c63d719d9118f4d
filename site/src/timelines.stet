// Works out what the timeline shows: a row of bars for each paper, under the window or the gap.
import ./bundles { Bundle }
import ./chains { Chained }
import ./conflicts { Conflict }
import ./days { Day, EnteredDay, Period, short }
import ./outlooks { Outlook }
import ./papers { Paper }
import ./plans { Timing }

pub table BarKind | title: Str {
  needs           | "Needs another paper"
  delay           | "Hold off"
  wait            | "Waiting"
  would_take      | "Would take"
  possible        | "Could be valid"
  expected        | "Should be valid"
  valid           | "Valid"
}

pub data Bar { key kind: BarKind, days: Period }
pub data Row { paper: Paper, is_blamed: Bool = false, bars: List<Bar> }
pub data Mark { label: Text, day: Day }

// `gap` runs from the first thing that ends too soon to the last that it would have to wait for.
pub data Timeline {
  first: Day,
  last: Day,
  rows: List<Row>,
  marks: List<Mark>,
  window: Period?,
  gap: Period?,
}

const least_days_before = 21
const least_days_after = 60
const most_months_named = 8

// A name that began further across than this would be cut off.
const last_named_position = 93.0

pub fn of(bundle: Bundle, outlook: Outlook, today: EnteredDay) -> Timeline {
  chained = chains.of(bundle, today)
  key_days = key_days_of(bundle, chained else [], outlook, today)
  (earliest, latest) = (key_days.min() else today, key_days.max() else today)
  first = earliest - max(least_days_before, (latest - earliest) / 6)
  last = latest + max(least_days_after, (latest - earliest) / 3)
  var rows = if outlook.plan() is some(plan) {
    plan.timings.map(timing => planned_row(timing, today))
  } else if chained is some(all) {
    all.map(it => Row {
      ..unplanned_row(it.card.paper, reach_drawn(it, outlook), today),
      is_blamed: outlook.blames(it.card),
    })
  } else {
    bundle.papers().map(paper => Row { paper, bars: [] })
  }

  // The papers go in the order that they come, so the rows step down toward the submission date.
  rows.sort_by(row => row.bars.last()?.days.first else last)
  for edit row in rows {
    row.bars.retain(bar => not bar.days.ends_before(max(first, bar.days.first)))
  }

  Timeline {
    first,
    last,
    rows,
    marks: marks_of(bundle, outlook, today).filter(mark => first <= mark.day <= last),
    window: outlook.plan()?.window,
    gap: if outlook is :no_window(found, _) { gap_of(found) } else { none },
  }
}

fn key_days_of(
  bundle: Bundle,
  chained: [Chained],
  outlook: Outlook,
  today: EnteredDay,
) -> List<Day> {
  if outlook is :submitted(day, _, _) { return [day] }

  var found: List<Day> = [today, outlook.plan()?.day else (bundle.dates.chosen_day else today)]
  for it in chained { found.push(max(today, it.reach.first)) }
  if outlook is :no_window(all, _) { found.append(all.filter_map(it => it.ending.days.last)) }
  found
}

// A paper that's said to run out is drawn as if it came at its soonest. With no end, its bar would
// seem to be valid together with the paper that it can't last for.
fn reach_drawn(one: Chained, outlook: Outlook) -> Period {
  if outlook is :no_window(_, lapsed) and lapsed.any(it => it.card == one.card) {
    return one.card.paper.terms.validity_from(one.reach.first)
  }

  one.reach
}

fn planned_row(timing: Timing, today: EnteredDay) -> Row {
  apply = timing.apply else return unplanned_row(timing.paper, timing.valid, today)
  Row {
    paper: timing.paper,
    bars: [
      bar_up_to(:needs, timing.paper.terms.first_day_to_apply(today), apply.soonest),
      bar_up_to(:delay, apply.soonest, apply.best),
      bar_up_to(:wait, apply.best, timing.valid.first),
      Bar { kind: :expected, days: timing.valid },
    ],
  }
}

fn unplanned_row(paper: Paper, reach: Period, today: EnteredDay) -> Row {
  if paper.is_unobtainable { return Row { paper, bars: [] } }

  bars: List<Bar> = match paper.progress {
    :needed => {
      soonest = reach.first - paper.terms.wait.days()
      [
        bar_up_to(:needs, paper.terms.first_day_to_apply(today), soonest),
        bar_up_to(:would_take, soonest, reach.first),
        Bar { kind: :possible, days: reach },
      ]
    }
    :applied(application) => [
      bar_up_to(:wait, application.day, reach.first),
      Bar { kind: :expected, days: reach },
    ]
    else => [Bar { kind: :valid, days: reach }]
  }

  Row { paper, bars }
}

fn bar_up_to(kind: BarKind, first: Day, next: Day) -> Bar {
  Bar { kind, days: Period { first, last: next - 1 } }
}

fn marks_of(bundle: Bundle, outlook: Outlook, today: Day) -> List<Mark> {
  var marks: List<Mark> = [Mark { label: "Today", day: today }]
  if outlook is :submitted(day, _, _) {
    marks.push(Mark { label: "Submitted", day })
  } else if outlook.plan() is some(plan) {
    marks.push(Mark { label: "Submit", day: plan.day })
  } else if bundle.dates.chosen_day is some(day) {
    marks.push(Mark { label: "Submit", day })
  }

  if bundle.dates.deadline is some(day) { marks.push(Mark { label: "Deadline", day }) }
  marks
}

fn gap_of(found: [Conflict]) -> Period? {
  to_come = found.filter(conflict => not conflict.is_past())
  ends = try to_come.filter_map(conflict => conflict.ending.days.last).min()
  begins = try to_come.flat_map(conflict => conflict.too_late.map(it => it.days.first)).max()
  Period { first: ends + 1, last: begins - 1 }
}

// How far across the timeline a day begins, in percent.
pub fn Timeline.position(self, day: Int) -> F64 {
  100.0 * F64(day.clamp(@first, @last + 1) - @first) / F64(@last + 1 - @first)
}

pub fn Timeline.width(self, period: Period) -> F64 {
  @position((period.last else @last) + 1) - @position(period.first)
}

// The starts of the months, thinned out on a long timeline so that their names don't collide.
pub fn Timeline.months(self) -> List<Mark> {
  start = days.date_of(@first).with_day(1)
  count = start.months_until(days.date_of(@last))
  var marks = List<Mark>(), named_year = 0
  for offset in 1..=count by count.ceil_div(most_months_named) {
    date = start.plus_months(offset) else panic("it's before the last day")
    if @position(date.day_number()) > last_named_position { break }
    label = days.written(if date.year == named_year { "%b" } else { "%b %Y" }, date.day_number())
    marks.push(Mark { label, day: date.day_number() })
    named_year = date.year
  }

  marks
}

pub fn Bar.label(self) -> Text {
  if @kind == :needs { return "can’t start" }
  if @kind is :expected | :valid and @days.last is some(last) { return "until {short(last)}" }
  if @kind is :expected | :valid { "never runs out" } else { @kind.title.lower_ascii() }
}

pub fn Bar.description(self) -> Text {
  ending = if @days.last is some(last) { " to {short(last)}" } else { "" }
  "{@kind.title} from {short(@days.first)}{ending}"
}
