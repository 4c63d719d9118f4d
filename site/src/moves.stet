// Moving a card records something that has happened, so each move asks for its dates.
import time
import ./days { Day, EnteredDay }
import ./entries { Mistake, is_day, optional_day, shown_date }
import ./papers { Application, Issue, Paper, Progress, Stage, Terms }

pub data MoveForm {
  applied: time.Date?,
  promised: time.Date? = none,
  issued: time.Date?,
  printed_end: time.Date? = none,
  submitted: time.Date?,
}

// Names a field of the form, for code that goes through them all.
pub table MoveDate | label: Str {
  applied          | "Applied on"
  promised         | "Promised for"
  issued           | "Issued on"
  printed_end      | "Last valid day"
  submitted        | "Submitted on"
}

// Whether a move to that column asks for the date. It clears the others.
pub table keeps(stage: Stage, date: MoveDate) -> Bool {
  :applied            | :applied or :promised   => true
  :held or :submitted | :issued or :printed_end => true
  :submitted          | :submitted              => true
  _                   | _                       => false
}

pub fn MoveDate.typed_in(self, form: MoveForm) -> Day? {
  typed = match self {
    :applied => form.applied
    :promised => form.promised
    :issued => form.issued
    :printed_end => form.printed_end
    :submitted => form.submitted
  }

  typed?.day_number()
}

pub fn MoveDate.saved_in(self, progress: Progress) -> EnteredDay? {
  match (self, progress) {
    (:applied, :applied(it)) => it.day
    (:promised, :applied(it)) => it.promised
    (:issued, :held(it) | :submitted(it, _)) => it.day
    (:printed_end, :held(it) | :submitted(it, _)) => it.printed_end
    (:submitted, :submitted(_, day)) => day
    else => none
  }
}

// The form starts with the dates that the paper has, and with today for applying and submitting. An
// issue date has to be read off the paper, which may be much older than the day that it came.
pub fn MoveForm.new(paper: Paper, today: EnteredDay) -> MoveForm {
  claim result.shows(paper.progress)
  claim is_day(result.issued, paper.issue()?.day)
  claim paper.progress is :applied(_) or is_day(result.applied, today)
  claim paper.progress is :submitted(_, _) or is_day(result.submitted, today)

  var form = MoveForm {
    applied: shown_date(today),
    issued: none,
    submitted: shown_date(paper.submitted_on() else today),
  }

  if paper.progress is :applied(application) {
    form.applied = shown_date(application.day)
    form.promised = shown_date(application.promised)
  }

  if paper.issue() is some(issue) {
    form.issued = shown_date(issue.day)
    form.printed_end = shown_date(issue.printed_end)
  }

  form
}

// The form may have been drawn before midnight. A date that only stood for today follows it.
pub fn MoveForm.carried_over(
  self,
  paper: Paper,
  drawn_on: EnteredDay,
  today: EnteredDay,
) -> MoveForm {
  // So accepting the form as it opened is like opening it now, and no date that's typed is lost.
  claim if self == MoveForm(paper, drawn_on) { result == MoveForm(paper, today) }
  claim result == MoveForm { ..self, applied: result.applied, submitted: result.submitted }
  claim result.applied == @applied or is_day(@applied, drawn_on)
  claim result.submitted == @submitted or is_day(@submitted, drawn_on)

  (then, now) = (MoveForm(paper, drawn_on), MoveForm(paper, today))
  MoveForm {
    ..self,
    applied: if @applied == then.applied { now.applied } else { @applied },
    submitted: if @submitted == then.submitted { now.submitted } else { @submitted },
  }
}

pub fn MoveForm.progress(self, stage: Stage, terms: Terms, today: EnteredDay) -> Progress {
  claim if succeeds { Paper { id: 0, terms, progress: result }.stage() == stage }

  // No move is dated in the future, and no paper is submitted on a day when it isn't valid.
  claim if succeeds { makes_sense(result, terms, today) }

  // It records the dates that were typed, and refuses no move whose dates make sense.
  claim if succeeds { @shows(result) }
  claim every typed: Progress {
    if Paper { id: 0, terms, progress: typed }.stage() == stage
        and @shows(typed)
        and makes_sense(typed, terms, today) {
      succeeds
    }
  }

  match stage {
    :needed => :needed
    :applied => :applied(@application(today))
    :held => :held(@issue(today))
    :submitted => @submission(terms, today)
  }
}

// A coach who accepts the form as it opens gives no paper an issue date that it didn't have.
pub proof fn no_issue_date_is_made_up(paper: Paper, stage: Stage, today: EnteredDay) {
  claim if MoveForm(paper, today).progress(stage, paper.terms, today) returns moved {
    if moved is :held(issue) | :submitted(issue, _) {
      paper.progress is :held(known) | :submitted(known, _) and issue == known
    }
  }
}

fn MoveForm.application(self, today: EnteredDay) -> Application {
  day = past_day(@applied, "applied for", today)
  promised = optional_day(@promised)
  if (promised else day) < day {
    fail Mistake { text: "It can’t be due before it was applied for." }
  }

  Application { day, promised }
}

fn MoveForm.issue(self, today: EnteredDay) -> Issue {
  day = past_day(@issued, "issued", today)
  printed_end = optional_day(@printed_end)
  if (printed_end else day) < day {
    fail Mistake { text: "It can’t run out before it was issued." }
  }

  Issue { day, printed_end }
}

fn MoveForm.submission(self, terms: Terms, today: EnteredDay) -> Progress {
  issue = @issue(today)
  day = past_day(@submitted, "submitted", today)
  if day < issue.day {
    fail Mistake { text: "It can’t be submitted before it was issued." }
  }

  if terms.validity(issue).last is some(last) and last < day {
    fail Mistake { text: "It ran out on {days.long(last)}, so it can’t be submitted after that." }
  }

  :submitted(issue, day)
}

fn past_day(typed: time.Date?, event: Str, today: EnteredDay) -> EnteredDay {
  day = optional_day(typed) else fail Mistake { text: "Enter the day it was {event}." }
  if day > today {
    fail Mistake { text: "The day it was {event} can’t be in the future." }
  }

  day
}

spec fn MoveForm.shows(self, progress: Progress) -> Bool {
  match progress {
    :needed => true
    :applied(it) => is_day(@applied, it.day) and is_day(@promised, it.promised)
    :held(issue) => @shows_issue(issue)
    :submitted(issue, day) => @shows_issue(issue) and is_day(@submitted, day)
  }
}

spec fn MoveForm.shows_issue(self, issue: Issue) -> Bool {
  is_day(@issued, issue.day) and is_day(@printed_end, issue.printed_end)
}

spec fn makes_sense(progress: Progress, terms: Terms, today: EnteredDay) -> Bool {
  match progress {
    :needed => true
    :applied(it) => it.day <= today and it.day <= (it.promised else it.day)
    :held(issue) => issue.day <= today
    :submitted(issue, day) => day <= today and terms.validity(issue).has(day)
  }
}
