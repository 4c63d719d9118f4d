import calls { Edit }
import editing { Draft }
import form_state
import extra/sortable
import ./bundles { Bundle }
import ./days
import ./desk
import ./modal { DateField, FormDialog, FormFooter }
import ./moves { MoveDate, MoveForm }
import ./outlooks { Outlook }
import ./overwrites { Seen }
import ./papers { Progress, Stage, Terms }
import ./requirements { Requirement }

// What a press finds, once it has looked at what other tabs have saved.
type Finding = nothing_to_lose | dates_to_lose | no_card

pub view MoveDialog(
  requirement: Requirement,
  bundle: Bundle,
  stage: Stage,
  outlook: Outlook,
  drop: sortable.Move<Int>?,
) {
  var draft = Draft.of(MoveForm(requirement.paper, desk.today))
  var seen = Seen(requirement, desk.today)
  var mistake: Text? = none
  live paper = requirement.paper

  // If it finds dates to lose, the footer warns of them.
  fn check_other_tabs() -> Finding {
    typed = @draft.value() else return :nothing_to_lose  // The form refuses this press itself.
    drawn = copy @paper.progress
    saved = desk.newest_requirement(requirement.id)?.paper else return :no_card
    if not @seen.calls_for_warning(saved, drawn, typed, stage) { return :nothing_to_lose }

    @seen.warned_of = saved.progress
    @mistake = none
    :dates_to_lose
  }

  fn save(typed: MoveForm) {
    drawn_on = desk.today
    today = desk.catch_up()
    current = typed.carried_over(@paper, drawn_on, today)
    progress = current.progress(stage, @paper.terms, today) catch refusal {
      @mistake = refusal.text
      return
    }

    record(requirement.id, progress, drop)
    modal.close()

    // The button that opened this form has gone, along with the card's old place.
    Window.focus("card-{requirement.id}")
  }

  <FormDialog title={@paper.terms.name}>
    <form
      id={modal.form_id}
      edits={edit @draft}
      key={@paper.id}
      on.submit={
        // Reading `form` may stop the press too. It's read even after a warning, so that the two
        // stop the same press, and not one each.
        finding = check_other_tabs()
        typed = read(form)
        if finding is :nothing_to_lose { save(typed) }
      }
    >
      <h2>{@paper.terms.name}</h2>
      <Cautions requirement={requirement} bundle={bundle} stage={stage} outlook={outlook}/>
      match stage {
        :needed => <p>"Its dates will be cleared, and a new application will be planned."</p>
        :applied => <ApplicationFields draft={edit @draft} terms={@paper.terms}/>
        :held => <IssueFields draft={edit @draft} terms={@paper.terms}/>
        :submitted => {
          <DateField label={MoveDate.submitted.label} date={edit @draft.submitted}/>
          <IssueFields draft={edit @draft} terms={@paper.terms}/>
        }
      }
      <FormFooter
        accept={if stage == @paper.stage() { "Save" } else { "Move to {stage.title}" }}
        mistake={@mistake else @seen.warning(@paper) else ""}
      />
    </form>
  </FormDialog>
}

fn read(change: Edit<MoveForm>) -> MoveForm { form_state.typed(change) }

fn record(id: Int, progress: Progress, drop: sortable.Move<Int>?) {
  desk.change_client(client => {
    if edit client.bundle.requirement(id) is some(moved) { moved.paper.record(progress) }
    if drop is some(move) { move.apply(edit client.bundle.requirements, it => it.id) }
  })
}

// None of these stops the move.
view Cautions(requirement: Requirement, bundle: Bundle, stage: Stage, outlook: Outlook) {
  if requirement.paper.is_unmarked_by(stage) {
    <p class="alert warning">"It’s marked unobtainable. This move takes the mark away."</p>
  }
  for at, awaited in bundle.awaited_by(requirement.paper) key at {
    <p class="alert warning">"Not in hand yet: {awaited.terms.name}."</p>
  }
  if stage == :applied and outlook.plan()?.delayed_until(requirement) is some(day) {
    <p class="alert warning">
      "The plan says to wait until {days.long(day)}, or it may run out too soon."
    </p>
  }
}

view ApplicationFields(edit draft: Draft<MoveForm>, terms: Terms) {
  <DateField label={MoveDate.applied.label} date={edit @draft.applied}/>
  <DateField
    label={MoveDate.promised.label}
    hint="Leave this empty to go by the usual wait of {terms.wait.text()}."
    date={edit @draft.promised}
  />
}

view IssueFields(edit draft: Draft<MoveForm>, terms: Terms) {
  usual = if terms.lifespan is some(it) {
    "to go by its lifespan of {it.text()}"
  } else {
    "if it never runs out"
  }

  <DateField
    label={MoveDate.issued.label}
    hint="Use the date on the paper, which may be before the day it came."
    date={edit @draft.issued}
  />
  <DateField
    label={MoveDate.printed_end.label}
    hint="Leave this empty {usual}."
    date={edit @draft.printed_end}
  />
}
