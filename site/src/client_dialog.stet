import ./caseloads { Client, Profile }
import ./desk
import ./modal { FormDialog }

// The coach's own details seldom differ from one client to the next.
fn blank_profile() -> Profile {
  current = desk.client?.profile else return Profile { name: "" }
  Profile { name: "", contact: current.contact, currency: current.currency }
}

pub view NewClientDialog() {
  var profile = blank_profile()
  var model_id = ""
  var mistake = ""

  fn save() {
    entered = @profile.tidied() catch refusal {
      @mistake = refusal.text
      return
    }

    var client = Client { id: desk.new_id(), profile: entered }
    if desk.caseload.clients.first_where(it => "{it.id}" == @model_id) is some(model) {
      client.bundle = model.bundle.started_afresh()
    }

    desk.change(caseload => caseload.clients.push(client))
    desk.open(client.id)
    modal.close()
  }

  <FormDialog title="New client" mistake={@mistake} on.save={save()}>
    <ProfileFields profile={edit @profile}/>
    <label>
      "Start with"
      <select aria-label="Start with" value={edit @model_id}>
        <option value="">"An empty board"</option>
        for other in desk.caseload.clients {
          <option value="{other.id}">"The same requirements as {other.profile.name}"</option>
        }
      </select>
    </label>
  </FormDialog>
}

pub view ProfileDialog(client: Client) {
  var profile = client.profile
  var mistake = ""

  fn save() {
    entered = @profile.tidied() catch refusal {
      @mistake = refusal.text
      return
    }

    unused_id = desk.new_id()
    desk.change_client(it => it.set_profile(entered, unused_id))
    if desk.caseload.client(unused_id) is not none { desk.open(unused_id) }
    modal.close()
  }

  <FormDialog title="Client’s details" mistake={@mistake} on.save={save()}>
    <ProfileFields profile={edit @profile}/>
  </FormDialog>
}

view ProfileFields(edit profile: Profile) {
  <label>"Name" <input value={edit @profile.name} autocomplete="off"/></label>
  <label>"Profession" <input value={edit @profile.profession}/></label>
  <label>
    "Who gets the bundle"
    <input placeholder="Such as the Board of Engineers" value={edit @profile.recipient}/>
  </label>
  <label>"Your name and number, for the printed plan" <input value={edit @profile.contact}/></label>
  <label>"Currency sign" <input maxlength="5" value={edit @profile.currency}/></label>
}
