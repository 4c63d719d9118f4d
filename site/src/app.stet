import icons { Icon }
import widgets/dialog
import widgets/shortcuts
import widgets/toasts
import widgets/tooltips
import ./advice
import ./backups { BackupButtons }
import ./bundles
import ./caseloads { Client }
import ./client_file { ClientFile }
import ./client_dialog { NewClientDialog }
import ./modal
import ./desk
import ./moves
import ./outlooks
import ./verdicts

// A backup never replaces a client unless the coach has said yes.
claim before caseloads.Caseload.restore() { dialog.confirm returned true }

// Whatever is saved as done, or is printed, goes by a date that has just been read from the device.
claim before bundles.Bundle.submit_held(_, day) { desk.local_today returned day }
claim before moves.MoveForm.progress(today: day) { desk.local_today returned day }
claim before Window.print() { desk.local_today returned _ }

const commands = [
  shortcuts.Command { id: desk.Direction.back, label: "Undo", keys: "mod+z" },
  shortcuts.Command { id: desk.Direction.forward, label: "Redo", keys: "mod+shift+z" },
]

view Page() {
  var keys = shortcuts.Listener()

  <div
    class="frame"
    on.keydown={if @keys.press(event, commands) is some(direction) { desk.retrace(direction) }}
  >
    <Sidebar/>
    <main>
      if desk.is_unreadable {
        <p class="alert danger" role="alert">
          "The clients saved in this browser couldn’t be read, so these are the examples. "
          "Choose Back up before you change anything, to keep them in a file that may be repairable."
        </p>
      }
      if desk.client is some(client) {
        <ClientFile client={client} key={client.id}/>
      } else {
        <NoClients/>
      }
    </main>
    if modal.shown is some(:new_client) { <NewClientDialog/> }
    <dialog.ConfirmDialog/>
    <toasts.ToastList/>
    <tooltips.Tooltips/>
  </div>
}

view NoClients() {
  <div class="empty">
    <Icon name={icons.folder_open}/>
    <h1>"No clients yet"</h1>
    <p>"Add someone, and then the papers that their profession asks for."</p>
    <button class="primary" on.click={modal.open(:new_client)}>"Add a client"</button>
  </div>
}

view Sidebar() {
  <header class="sidebar dark screen-only">
    <p class="logo"><Icon name={icons.stamp}/>"Back to a Profession"</p>
    <p class="tagline">"Time each application, so that every paper is valid on the same day."</p>
    <nav aria-label="Clients">
      for client in desk.caseload.clients { <ClientButton client={client}/> }
    </nav>
    <button class="new-client" on.click={modal.open(:new_client)}>
      <Icon name={icons.user_plus}/>"New client"
    </button>
    <div class="tools">
      <button class="ghost small" disabled={not desk.can_undo} on.click={desk.retrace(:back)}>
        <Icon name={icons.undo_2}/>"Undo"
      </button>
      <button class="ghost small" disabled={not desk.can_redo} on.click={desk.retrace(:forward)}>
        <Icon name={icons.redo_2}/>"Redo"
      </button>
      <BackupButtons/>
    </div>
    <p class="tagline">"Everything stays in this browser."</p>
  </header>
}

view ClientButton(client: Client) {
  live outlook = outlooks.of(client.bundle, desk.today)
  live verdict = verdicts.of(@outlook, desk.today)

  <button
    class="plain tone-{@verdict.tone.name}"
    aria-current={if desk.client?.id == client.id { "true" } else { none }}
    on.click={desk.open(client.id)}
  >
    <strong>{client.profile.name}</strong>
    <small>{advice.in_brief(@outlook, client.bundle, desk.today) else @verdict.stamp}</small>
  </button>
}
