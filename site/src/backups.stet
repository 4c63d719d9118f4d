// The caseload is kept in one browser alone, so a file is the way to keep it safe or to move it.
import browser
import icons { Icon }
import uploads
import widgets/dialog
import widgets/toasts
import ./caseloads
import ./days
import ./desk

pub view BackupButtons() {
  <button class="ghost small" on.click={download()}><Icon name={icons.download}/>"Back up"</button>
  <uploads.FileButton
    class="ghost small"
    accept=".json"
    multiple={false}
    on.files={for file in value { restore(file) }}
  >
    <Icon name={icons.upload}/>"Restore"
  </uploads.FileButton>
}

fn download() {
  Files.download(File([desk.backup_text()], "clients-{days.date_of(desk.catch_up())}.json"))
}

action restore(file: File) {
  queue if running

  text = await Files.read_text(file)
  backup = caseloads.from_backup(text else "") else return toasts.show(
    "That file isn’t a backup from this page. Nothing was changed.",
    kind: :error,
  )

  question = "Restore {backup.clients.size.with_noun("client", "clients")}?"
  detail =
    "Those who are here already go back to how they are in the backup. Your other clients stay."
  if await dialog.confirm(question, detail: detail, accept: "Restore them") {
    desk.change(caseload => caseload.restore(backup))
    toasts.show("The backup was restored.", kind: :success)
  }
}
