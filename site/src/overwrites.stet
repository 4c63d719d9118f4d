// A move replaces all of a card's dates, and another tab may have saved some since its form opened.
import ./days { EnteredDay }
import ./moves { MoveDate, MoveForm, keeps }
import ./papers { Paper, Progress, Stage, Terms }
import ./requirements { Requirement }

// What the coach has been shown of a card, for as long as its move form is open.
pub data Seen {
  // The form suggests today for applying and submitting, which is this day or a later one.
  opened_on: EnteredDay,
  // The card's papers as the form opened. Another tab may put any of them on the board.
  at_opening: List<Paper>,
  // The dates that the last warning gave, if there has been one.
  warned_of: Progress? = none,
}

pub fn Seen.new(card: Requirement, today: EnteredDay) -> Seen {
  Seen { opened_on: today, at_opening: card.all_papers() }
}

// Whether the move would lose a date of `saved` that's news to the coach. `drawn` is what the form
// last took in, which is behind `saved` if this tab hasn't yet heard of a save.
pub fn Seen.calls_for_warning(
  self,
  saved: Paper,
  drawn: Progress,
  typed: MoveForm,
  stage: Stage,
) -> Bool {
  @warned_of != saved.progress and MoveDate.all.any(date => {
    day = date.saved_in(saved.progress) else return false
    day_at_opening = @day_at_opening(saved, date)

    // After one warning, any change calls for another, even if it's back to how things were.
    is_new = @warned_of is not none or day_at_opening != day

    // The form shows a change to one of its fields, and asks about it if need be. But it sees none
    // if the other tab saved the very day that it was suggesting.
    was_suggested = date is :applied | :submitted and day_at_opening is none and day >= @opened_on
    was_shown_as_a_change = date.saved_in(drawn) == day and not was_suggested

    is_settled = keeps(stage, date) and (date.typed_in(typed) == day or was_shown_as_a_change)
    is_new and not is_settled
  })
}

// A substitute that has been entered since had no dates then.
fn Seen.day_at_opening(self, paper: Paper, date: MoveDate) -> EnteredDay? {
  earlier = try @at_opening.first_where(it => it.id == paper.id)
  date.saved_in(earlier.progress)
}

// A warning stands until the dates that it gave change.
pub fn Seen.warning(self, paper: Paper) -> Text? {
  if @warned_of != paper.progress { return none }

  var text = "This card was changed in another tab. It’s now in {paper.stage().title}."
  for date in MoveDate.all {
    if date.saved_in(paper.progress) is some(day) { text.add(" {date.label}: {days.long(day)}.") }
  }

  text
}

// This judges the warning by what the move would really record.
pub proof fn no_date_is_cleared_unannounced(
  seen: Seen,
  saved: Paper,
  drawn: Progress,
  typed: MoveForm,
  stage: Stage,
  terms: Terms,
  today: EnteredDay,
) {
  spec is_stopped = seen.calls_for_warning(saved, drawn, typed, stage)

  // The dates that it takes a move to keep are just those that the move records from its fields.
  claim if typed.progress(stage, terms, today) returns moved {
    every date: MoveDate {
      date.saved_in(moved) == if keeps(stage, date) { date.typed_in(typed) } else { none }
    }
  }

  // A date from another tab is only lost after a warning about just these dates, or if it came into
  // one of the form's fields and the coach changed it there.
  claim if typed.progress(stage, terms, today) returns moved {
    every date: MoveDate {
      if loses_another_tabs(date, seen, saved, moved) {
        is_stopped
          or seen.warned_of == saved.progress
          or (keeps(stage, date) and date.saved_in(drawn) == date.saved_in(saved.progress))
      }
    }
  }

  // A move that keeps them all isn't stopped, and nor is a second press.
  claim if typed.progress(stage, terms, today) returns moved {
    if is_stopped and seen.warned_of is none {
      any date: MoveDate { loses_another_tabs(date, seen, saved, moved) }
    }
  }

  claim if seen.warned_of == saved.progress { not is_stopped }
}

spec fn loses_another_tabs(date: MoveDate, seen: Seen, saved: Paper, moved: Progress) -> Bool {
  at_opening = seen.at_opening.first_where(it => it.id == saved.id)?.progress else :needed
  date.saved_in(saved.progress) is some(day)
    and date.saved_in(at_opening) != day
    and date.saved_in(moved) != day
}
