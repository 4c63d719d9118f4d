import calls { Edit }
import editing { Draft }
import form_state
import ./caseloads { Client, Profile }
import ./desk
import ./modal { FormDialog, FormFooter }

// The coach's own details seldom differ from one client to the next.
fn blank_profile() -> Profile {
  current = desk.client?.profile else return Profile { name: "" }
  Profile { name: "", contact: current.contact, currency: current.currency }
}

pub view NewClientDialog() {
  var draft = Draft<Profile>.blank().preset((edit new) => new.set(blank_profile()))
  var model_id = ""
  var keeps_details = false
  var mistake = ""
  live model = desk.caseload.clients.first_where(it => "{it.id}" == @model_id)

  fn save(typed: Profile) {
    entered = typed.tidied() catch refusal {
      @mistake = refusal.text
      return
    }

    var client = Client { id: desk.new_id(), profile: entered }
    if @model is some(model) { client.bundle = model.bundle.started_afresh(@keeps_details) }

    desk.change(caseload => caseload.clients.push(client))
    desk.open(client.id)
    modal.close()
  }

  title = "New client"

  <FormDialog title={title}>
    <form id={modal.form_id} edits={edit @draft} key="new" on.submit={save(form)}>
      <h2>{title}</h2>
      <ProfileFields profile={edit @draft}/>
      <label>
        "Start with"
        // A tick that was meant for one client's details mustn't carry over to another's.
        <select aria-label="Start with" value={edit @model_id} on.change={@keeps_details = false}>
          <option value="">"An empty board"</option>
          for other in desk.caseload.clients {
            <option value="{other.id}">"The same requirements as {other.profile.name}"</option>
          }
        </select>
      </label>
      if @model is not none {
        <label>
          <input type="checkbox" checked={edit @keeps_details}/>
          "Also copy notes and first days to apply"
        </label>
      }
      <FormFooter mistake={@mistake}/>
    </form>
  </FormDialog>
}

pub view ProfileDialog(client: Client) {
  var draft = Draft.of(client.profile)
  var mistake = ""

  fn save(change: Edit<Profile>) {
    entered = form_state.typed(change).tidied() catch refusal {
      @mistake = refusal.text
      return
    }

    unused_id = desk.new_id()
    desk.change_client(it => it.set_profile(entered, unused_id))
    if desk.caseload.client(unused_id) is not none { desk.open(unused_id) }
    modal.close()
  }

  title = "Client’s details"

  <FormDialog title={title}>
    <form id={modal.form_id} edits={edit @draft} key={client.id} on.submit={save(form)}>
      <h2>{title}</h2>
      <ProfileFields profile={edit @draft}/>
      <FormFooter mistake={@mistake}/>
    </form>
  </FormDialog>
}

view ProfileFields(edit profile: Draft<Profile>) {
  <label>"Name" <input value={edit @profile.name} autocomplete="off"/></label>
  <label>"Profession" <input value={edit @profile.profession}/></label>
  <label>
    "Who gets the bundle"
    <input placeholder="Such as the Board of Engineers" value={edit @profile.recipient}/>
  </label>
  <label>"Your name and number, for the printed plan" <input value={edit @profile.contact}/></label>
  <label>"Currency sign" <input maxlength="5" value={edit @profile.currency}/></label>
}
