import icons { Icon }
import ./days { LifespanUnit, WaitUnit }
import ./desk
import ./modal { DateField, FormDialog }
import ./requirement_forms { PaperForm, RequirementForm }
import ./requirements { Requirement }

fn first_form(requirement: Requirement?, adds_substitute: Bool) -> RequirementForm {
  var form = RequirementForm(requirement else return RequirementForm { id: desk.new_id() })
  if adds_substitute { form.substitutes.push(PaperForm { id: desk.new_id() }) }
  form
}

pub view RequirementDialog(
  requirement: Requirement?,
  currency: Str,
  adds_substitute: Bool = false,
) {
  var form = first_form(requirement, adds_substitute)
  var newest_id = if adds_substitute { @form.substitutes.last()?.id } else { none }
  var mistake = ""

  fn save() {
    entered = @form.requirement() catch refusal {
      @mistake = refusal.text
      return
    }

    desk.change_client(client => client.bundle.enter(entered))
    modal.close()
  }

  fn add_substitute() {
    id = desk.new_id()
    @form.substitutes.push(PaperForm { id })
    @newest_id = id
  }

  <FormDialog
    title={if requirement is none { "Add a requirement" } else { "Edit the requirement" }}
    mistake={@mistake}
    on.save={save()}
  >
    <label>
      "What is required" <input placeholder="Such as proof of language" value={edit @form.title}/>
    </label>
    <fieldset class="first-paper">
      <legend>"The paper that meets it"</legend>
      <PaperFields paper={edit @form.paper} usual_name={@form.title} currency={currency}/>
    </fieldset>
    for at, substitute in @form.substitutes {
      <fieldset class="substitute-{at + 1}">
        <legend>"Substitute {at + 1}"</legend>
        <PaperFields
          paper={edit @form.substitutes[at]}
          is_new={@newest_id == substitute.id}
          currency={currency}
        />
        <button
          type="button"
          class="small ghost"
          on.click={@form.substitutes.retain(it => it.id != substitute.id)}
        >
          <Icon name={icons.x}/>"Remove substitute {at + 1}"
        </button>
      </fieldset>
    }
    <button type="button" on.click={add_substitute()}>
      <Icon name={icons.plus}/>"Add an acceptable substitute"
    </button>
  </FormDialog>
}

view PaperFields(edit paper: PaperForm, currency: Str, usual_name: Str = "", is_new: Bool = false) {
  <label class="two-thirds">
    "Name"
    <input autofocus={is_new} aria-label="Name" placeholder={usual_name} value={edit @paper.name}/>
  </label>
  <label>
    "Cost"
    <span class="input">
      <span>{currency}</span>
      <input aria-label="Cost" inputmode="decimal" placeholder="0" value={edit @paper.cost}/>
    </span>
  </label>
  <div class="length">
    <label>"Wait" <input aria-label="Wait" inputmode="numeric" value={edit @paper.wait}/></label>
    <select aria-label="Unit of the wait" value={edit @paper.wait_unit}>
      for unit in WaitUnit.all { <option value={unit.name}>{unit.name}</option> }
    </select>
  </div>
  <div class="length">
    <label>
      "Lifespan"
      <input
        aria-label="Lifespan"
        inputmode="numeric"
        disabled={@paper.lifespan_unit is none}
        value={edit @paper.lifespan}
      />
    </label>
    <select aria-label="Unit of the lifespan" value={edit @paper.lifespan_unit}>
      for unit in LifespanUnit.all { <option value={unit.name}>{unit.name}</option> }
      <option value="">"no expiry"</option>
    </select>
  </div>
  <DateField label="Can’t apply before (optional)" date={edit @paper.opens}/>
  <label class="whole">
    "How to get it, for the printed plan (optional)" <input value={edit @paper.note}/>
  </label>
}
