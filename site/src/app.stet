import icons { Icon }
import widgets/tooltips
import ./board { Board }
import ./caseloads { Client }
import ./chart { Chart }
import ./desk
import ./forms { ClientForms }
import ./modal
import ./outlooks { Outlook }
import ./summary { Summary }
import ./verdicts

view Page() {
  <div class="frame">
    <Sidebar/>
    <main>
      if desk.is_unreadable {
        <p class="alert danger" role="alert">
          "The clients saved in this browser couldn’t be read, so these are the examples."
        </p>
      }
      if desk.client is some(client) { <ClientFile client={client} key={client.id}/> }
    </main>
    <tooltips.Tooltips/>
  </div>
}

view Sidebar() {
  <header class="sidebar dark">
    <p class="logo"><Icon name={icons.stamp}/>"Back to a Profession"</p>
    <p class="tagline">"Time each application, so that every paper is valid on the same day."</p>
    <nav aria-label="Clients">
      for client in desk.caseload.clients { <ClientButton client={client}/> }
    </nav>
  </header>
}

view ClientButton(client: Client) {
  live verdict = verdicts.of(outlooks.of(client.bundle, desk.today), desk.today)

  <button
    class="plain tone-{@verdict.tone.name}"
    aria-current={if desk.client?.id == client.id { "true" } else { none }}
    on.click={desk.open(client.id)}
  >
    <strong>{client.profile.name}</strong>
    <small>{@verdict.stamp}</small>
  </button>
}

view ClientFile(client: Client) {
  live outlook = outlooks.of(client.bundle, desk.today)

  <ClientHeading client={client}/>
  <section class="panel" aria-label="Outlook">
    <Summary client={client} outlook={@outlook}/>
    if @outlook is not :empty { <Chart bundle={client.bundle} outlook={@outlook}/> }
  </section>
  <Board client={client} outlook={@outlook}/>
  <ClientForms client={client} outlook={@outlook}/>
}

view ClientHeading(client: Client) {
  profile = client.profile
  bundle = client.bundle

  <header class="client-heading">
    <div>
      <h1>{profile.name}</h1>
      <ul class="facts">
        if not profile.profession.is_empty() { <li>{profile.profession}</li> }
        <li>
          "{profile.price(bundle.left_to_pay())} left to pay of {profile.price(bundle.total_cost())}"
        </li>
        if client.is_example { <li>"Example, with made-up figures"</li> }
      </ul>
    </div>
    <div class="row">
      <button class="primary" on.click={modal.open(:new_requirement)}>
        <Icon name={icons.plus}/>"Add a requirement"
      </button>
    </div>
  </header>
}
