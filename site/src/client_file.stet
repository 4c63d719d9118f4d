// Everything about the client who's open.
import icons { Icon }
import widgets/dialog
import widgets/menus
import widgets/tabs
import ./board { Board }
import ./captions
import ./caseloads { Client }
import ./chart { Chart }
import ./desk
import ./forms { ClientForms }
import ./modal
import ./outlooks
import ./sheet { Sheet }
import ./summary { Summary }

table Part | title: Str {
  board    | "Board"
  plan     | "Plan to print"
}

pub view ClientFile(client: Client) {
  var part = Part.board
  live outlook = outlooks.of(client.bundle, desk.today)

  <ClientHeading client={client}/>
  <div class="parts screen-only">
    <tabs.Tabs
      id="parts"
      aria-label="Views"
      items={Part.all}
      selected={@part}
      on.select={@part = value}
    >
      view label(it) { {it.title} }
    </tabs.Tabs>
    <button class="small dates" on.click={modal.open(:dates)}>
      <Icon name={icons.calendar_cog}/>{captions.describe_dates(client.bundle.dates)}
    </button>
  </div>
  <tabs.Panel id="parts" class="part">
    match @part {
      :board => {
        <section class="panel" aria-label="Outlook">
          <Summary client={client} outlook={@outlook}/>
          if @outlook is not :empty { <Chart bundle={client.bundle} outlook={@outlook}/> }
        </section>
        <Board client={client} outlook={@outlook}/>
      }
      :plan => <Sheet client={client} outlook={@outlook}/>
    }
  </tabs.Panel>
  <ClientForms client={client} outlook={@outlook}/>
}

view ClientHeading(client: Client) {
  profile = client.profile
  bundle = client.bundle

  <header class="client-heading screen-only">
    <div>
      <h1>{profile.name}</h1>
      <ul class="facts">
        if not profile.profession.is_empty() { <li>{profile.profession}</li> }
        <li>
          "{profile.price(bundle.left_to_pay())} left to pay of {profile.price(bundle.total_cost())}"
        </li>
        if client.is_example { <li>"Example, with made-up figures"</li> }
      </ul>
    </div>
    <div class="row">
      <button class="primary" on.click={modal.open(:new_requirement)}>
        <Icon name={icons.plus}/>"Add a requirement"
      </button>
      <menus.Menu class="ghost icon" aria-label="More for {profile.name}">
        view label() { <Icon name={icons.ellipsis}/> }
        <menus.MenuItem on.click={modal.open(:profile)}>"Edit details…"</menus.MenuItem>
        <menus.MenuItem class="danger" on.click={delete(client.id, profile.name)}>
          "Delete the client…"
        </menus.MenuItem>
      </menus.Menu>
    </div>
  </header>
}

action delete(id: Int, name: Text) {
  skip if running

  detail = "Their board will be removed from this browser."
  if await dialog.confirm(
    "Delete {name}?",
    detail: detail,
    accept: "Delete",
    is_destructive: true,
  ) {
    desk.change(caseload => caseload.clients.retain(client => client.id != id))
  }
}
