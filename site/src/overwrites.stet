// A move replaces all of a card's dates, and another tab may have saved some since its form opened.
import ./days { Day, EnteredDay }
import ./moves { MoveForm }
import ./papers { Paper, Progress, Stage, Terms }

table Field   | label: Str {
  applied     | "Applied on"
  promised    | "Promised for"
  issued      | "Issued on"
  printed_end | "Last valid day"
  submitted   | "Submitted on"
}

table keeps(stage: Stage, field: Field) -> Bool {
  :applied            | :applied or :promised   => true
  :held or :submitted | :issued or :printed_end => true
  :submitted          | :submitted              => true
  _                   | _                       => false
}

// What the coach has been shown of the card. `drawn` is what the form last took in.
pub data Seen { opened_on: EnteredDay, at_opening: Progress, drawn: Progress, warned_of: Progress? }

// Whether the move would lose a date of `saved` that's news to the coach.
pub fn Seen.calls_for_warning(self, saved: Progress, typed: MoveForm, stage: Stage) -> Bool {
  @warned_of != saved and Field.all.any(field => {
    day = day_in(saved, field) else return false

    // After one warning, any change calls for another, even if it's back to how things were.
    is_new = @warned_of is not none or day_in(@at_opening, field) != day
    is_kept = keeps(stage, field) and (typed_day(typed, field) == day or @saw_it_come(field, day))
    is_new and not is_kept
  })
}

// The form shows a change to one of its fields, and asks about it if need be. But it sees none if
// the other tab saved the very day that it was suggesting.
fn Seen.saw_it_come(self, field: Field, day: EnteredDay) -> Bool {
  was_suggested =
    field is :applied | :submitted and day_in(@at_opening, field) is none and day >= @opened_on
  day_in(@drawn, field) == day and not was_suggested
}

pub fn warning(paper: Paper) -> Text {
  var text = "This card was changed in another tab. It’s now in {paper.stage().title}."
  for field in Field.all {
    if day_in(paper.progress, field) is some(day) { text.add(" {field.label}: {days.long(day)}.") }
  }

  text
}

fn day_in(progress: Progress, field: Field) -> EnteredDay? {
  match (field, progress) {
    (:applied, :applied(it)) => it.day
    (:promised, :applied(it)) => it.promised
    (:issued, :held(it) | :submitted(it, _)) => it.day
    (:printed_end, :held(it) | :submitted(it, _)) => it.printed_end
    (:submitted, :submitted(_, day)) => day
    else => none
  }
}

fn typed_day(typed: MoveForm, field: Field) -> Day? {
  date = match field {
    :applied => typed.applied
    :promised => typed.promised
    :issued => typed.issued
    :printed_end => typed.printed_end
    :submitted => typed.submitted
  }

  date?.day_number()
}

// This judges the warning by what the move would really record.
pub proof fn no_date_is_cleared_unannounced(
  seen: Seen,
  saved: Progress,
  typed: MoveForm,
  stage: Stage,
  terms: Terms,
  today: EnteredDay,
) {
  spec is_stopped = seen.calls_for_warning(saved, typed, stage)

  // The dates that it takes a move to keep are just those that the move records from its fields.
  claim if typed.progress(stage, terms, today) returns moved {
    every field: Field {
      day_in(moved, field) == if keeps(stage, field) { typed_day(typed, field) } else { none }
    }
  }

  // A date from another tab is only lost after a warning about just these dates, or if it came into
  // one of the form's fields and the coach changed it there.
  claim if typed.progress(stage, terms, today) returns moved {
    every field: Field {
      if is_from_elsewhere(seen, saved, field) and day_in(moved, field) != day_in(saved, field) {
        is_stopped
          or seen.warned_of == saved
          or (keeps(stage, field) and day_in(seen.drawn, field) == day_in(saved, field))
      }
    }
  }

  // A move that keeps them all isn't stopped, and nor is a second press.
  claim if typed.progress(stage, terms, today) returns moved {
    if is_stopped and seen.warned_of is none {
      any field: Field {
        is_from_elsewhere(seen, saved, field) and day_in(moved, field) != day_in(saved, field)
      }
    }
  }

  claim if seen.warned_of == saved { not is_stopped }
}

spec fn is_from_elsewhere(seen: Seen, saved: Progress, field: Field) -> Bool {
  day_in(saved, field) is some(day) and day_in(seen.at_opening, field) != day
}
