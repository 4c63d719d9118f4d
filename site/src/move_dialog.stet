import calls { Edit }
import editing { Draft }
import form_state
import extra/sortable
import ./bundles { Bundle }
import ./days
import ./desk
import ./modal { DateField, FormDialog, FormFooter }
import ./moves { MoveForm }
import ./outlooks { Outlook }
import ./overwrites { Seen }
import ./papers { Progress, Stage, Terms }
import ./requirements { Requirement }

// `drop` says where in its new column a card that was dragged is to go.
pub view MoveDialog(
  requirement: Requirement,
  bundle: Bundle,
  stage: Stage,
  outlook: Outlook,
  drop: sortable.Move<Int>? = none,
) {
  var draft = Draft.of(MoveForm(requirement.paper, desk.today))
  var mistake = ""

  // These tell which dates are another tab's, even if that has put a substitute on the card.
  var opened_on = desk.today
  var at_opening = requirement.all_papers()
  var warned_of: Progress? = none

  live paper = requirement.paper
  live warning = if @warned_of == @paper.progress { overwrites.warning(@paper) } else { "" }

  // Gives true if this press is to go no further.
  fn warn() -> Bool {
    typed = @draft.value() else return false
    drawn = copy @paper.progress
    saved = desk.newest_requirement(requirement.id)?.paper else return true
    seen = Seen {
      opened_on: @opened_on,
      at_opening: @at_opening.first_where(it => it.id == saved.id)?.progress else :needed,
      drawn,
      warned_of: @warned_of,
    }

    if not seen.calls_for_warning(saved.progress, typed, stage) { return false }
    @warned_of = saved.progress
    @mistake = ""
    true
  }

  fn save(change: Edit<MoveForm>, has_warned: Bool) {
    if has_warned { return }

    drawn_on = desk.today
    today = desk.catch_up()
    typed = form_state.typed(change).carried_over(@paper, drawn_on, today)
    progress = typed.progress(stage, @paper.terms, today) catch refusal {
      @mistake = refusal.text
      return
    }

    record(requirement.id, progress, drop)
    modal.close()

    // The button that opened this form has gone, along with the card's old place.
    Window.focus("card-{requirement.id}")
  }

  <FormDialog title={@paper.terms.name}>
    <form
      id={modal.form_id}
      edits={edit @draft}
      key={@paper.id}
      on.submit={
        // Reading `form` may stop the press too. Warning first makes that the same press.
        has_warned = warn()
        save(form, has_warned)
      }
    >
      <h2>{@paper.terms.name}</h2>
      if @paper.is_unmarked_by(stage) {
        <p class="alert warning">"It’s marked unobtainable. This move takes the mark away."</p>
      }
      for at, awaited in bundle.awaited_by(@paper) key at {
        <p class="alert warning">"Not in hand yet: {awaited.terms.name}."</p>
      }
      match stage {
        :needed => <p>"Its dates will be cleared, and a new application will be planned."</p>
        :applied => {
          if outlook.plan()?.delayed_until(requirement) is some(day) {
            <p class="alert warning">
              "The plan says to wait until {days.long(day)}, or it may run out too soon."
            </p>
          }
          <ApplicationFields draft={edit @draft} terms={@paper.terms}/>
        }
        :held => <IssueFields draft={edit @draft} terms={@paper.terms}/>
        :submitted => {
          <DateField label="Submitted on" date={edit @draft.submitted}/>
          <IssueFields draft={edit @draft} terms={@paper.terms}/>
        }
      }
      <FormFooter
        accept={if stage == @paper.stage() { "Save" } else { "Move to {stage.title}" }}
        mistake={if @mistake.is_empty() { @warning } else { @mistake }}
      />
    </form>
  </FormDialog>
}

fn record(id: Int, progress: Progress, drop: sortable.Move<Int>?) {
  desk.change_client(client => {
    if edit client.bundle.requirement(id) is some(moved) { moved.paper.record(progress) }
    if drop is some(move) { move.apply(edit client.bundle.requirements, it => it.id) }
  })
}

view ApplicationFields(edit draft: Draft<MoveForm>, terms: Terms) {
  <DateField label="Applied on" date={edit @draft.applied}/>
  <DateField
    label="Promised for"
    hint="Leave this empty to go by the usual wait of {terms.wait.text()}."
    date={edit @draft.promised}
  />
}

view IssueFields(edit draft: Draft<MoveForm>, terms: Terms) {
  usual = if terms.lifespan is some(it) {
    "to go by its lifespan of {it.text()}"
  } else {
    "if it never runs out"
  }

  <DateField
    label="Issued on"
    hint="Use the date on the paper, which may be before the day it came."
    date={edit @draft.issued}
  />
  <DateField
    label="Last valid day"
    hint="Leave this empty {usual}."
    date={edit @draft.printed_end}
  />
}
