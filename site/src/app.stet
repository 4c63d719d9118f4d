import icons { Icon }
import widgets/tooltips
import ./caseloads { Client }
import ./client_file { ClientFile }
import ./client_dialog { NewClientDialog }
import ./modal
import ./desk
import ./outlooks
import ./verdicts

view Page() {
  <div class="frame">
    <Sidebar/>
    <main>
      if desk.is_unreadable {
        <p class="alert danger" role="alert">
          "The clients saved in this browser couldn’t be read, so these are the examples."
        </p>
      }
      if desk.client is some(client) { <ClientFile client={client} key={client.id}/> }
    </main>
    if modal.shown is some(:new_client) { <NewClientDialog/> }
    <tooltips.Tooltips/>
  </div>
}

view Sidebar() {
  <header class="sidebar dark screen-only">
    <p class="logo"><Icon name={icons.stamp}/>"Back to a Profession"</p>
    <p class="tagline">"Time each application, so that every paper is valid on the same day."</p>
    <nav aria-label="Clients">
      for client in desk.caseload.clients { <ClientButton client={client}/> }
    </nav>
    <button class="new-client" on.click={modal.open(:new_client)}>
      <Icon name={icons.user_plus}/>"New client"
    </button>
  </header>
}

view ClientButton(client: Client) {
  live verdict = verdicts.of(outlooks.of(client.bundle, desk.today), desk.today)

  <button
    class="plain tone-{@verdict.tone.name}"
    aria-current={if desk.client?.id == client.id { "true" } else { none }}
    on.click={desk.open(client.id)}
  >
    <strong>{client.profile.name}</strong>
    <small>{@verdict.stamp}</small>
  </button>
}
