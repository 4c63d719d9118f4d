import calls { Edit }
import editing { Draft }
import form_state
import icons { Icon }
import ./desk
import ./length_fields { LifespanField, WaitField }
import ./modal { DateField, FormDialog, FormFooter }
import ./requirement_forms { PaperForm, RequirementForm }
import ./requirements { Requirement }

fn form_for(requirement: Requirement?, unused_id: Int) -> RequirementForm {
  RequirementForm(requirement else return RequirementForm { id: unused_id })
}

pub view RequirementDialog(
  requirement: Requirement?,
  others: [Requirement],
  currency: Str,
  adds_substitute: Bool = false,
) {
  var unused_id = desk.new_id()
  var draft = Draft.of(form_for(requirement, @unused_id))
    .preset((edit it) => if adds_substitute { it.papers.add().set(PaperForm { id: @unused_id }) })

  var newest_id = @unused_id
  var mistake = ""

  fn save(change: Edit<RequirementForm>) {
    {
      entered = form_state.typed(change).requirement()
      desk.change_client(client => client.bundle.enter(entered))
    } catch refusal {
      @mistake = refusal.text
      return
    }

    modal.close()
  }

  fn add_substitute() {
    id = desk.new_id()
    @draft.papers.add().set(PaperForm { id })
    @newest_id = id
  }

  title = if requirement is none { "Add a requirement" } else { "Edit the requirement" }

  <FormDialog title={title}>
    <form
      id={modal.form_id}
      edits={edit @draft}
      key={requirement?.id else @unused_id}
      on.submit={save(form)}
    >
      <h2>{title}</h2>
      <label>
        "What is required"
        <input placeholder="Such as proof of language" value={edit @draft.title}/>
      </label>
      for at, paper in @draft.papers {
        <fieldset class={if at == 0 { "first-paper" } else { "substitute-{at}" }}>
          <legend>
            if at == 0 { "The paper that meets it" } else { "Substitute {at}" }
          </legend>
          <PaperFields
            paper={edit @draft.papers[at]}
            usual_name={if at == 0 { @draft.title.text() } else { "" }}
            is_new={paper.id.value() == @newest_id}
            currency={currency}
          />
          if not others.is_empty() {
            <NeedsFields paper={edit @draft.papers[at]} others={others}/>
          }
          if at > 0 {
            <button type="button" class="small ghost" on.click={_ = @draft.papers.remove(at)}>
              <Icon name={icons.x}/>"Remove substitute {at}"
            </button>
          }
        </fieldset>
      }
      <button type="button" on.click={add_substitute()}>
        <Icon name={icons.plus}/>"Add an acceptable substitute"
      </button>
      <FormFooter mistake={@mistake}/>
    </form>
  </FormDialog>
}

view PaperFields(edit paper: Draft<PaperForm>, currency: Str, usual_name: Str, is_new: Bool) {
  // A field's message is drawn after its label, so the two share a cell of the grid.
  <div class="two-thirds">
    <label>
      "Name"
      <input
        autofocus={is_new}
        aria-label="Name"
        placeholder={usual_name}
        value={edit @paper.name}
      />
    </label>
  </div>
  <div>
    <label>
      "Cost"
      <span class="input">
        <span>{currency}</span>
        <input aria-label="Cost" inputmode="decimal" placeholder="0" value={edit @paper.cost}/>
      </span>
    </label>
  </div>
  <WaitField wait={edit @paper.wait}/>
  <LifespanField lifespan={edit @paper.lifespan}/>
  <div><DateField label="Can’t apply before (optional)" date={edit @paper.opens}/></div>
  <div class="whole">
    <label>
      "How to get it, for the printed plan (optional)" <input value={edit @paper.note}/>
    </label>
  </div>
  <div class="weekdays">
    <label>
      <input type="checkbox" checked={edit @paper.is_weekdays_only}/>"Apply on weekdays only"
    </label>
  </div>
}

view NeedsFields(edit paper: Draft<PaperForm>, others: [Requirement]) {
  <fieldset class="needs">
    <legend>"Needs first"</legend>
    for other in others {
      <label>
        <input type="checkbox" value={other.id} checked={edit @paper.needs}/>{other.title}
      </label>
    }
  </fieldset>
}
