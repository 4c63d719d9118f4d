// Which form is open, and the frame that all the forms share.
import editing { Draft }
import form_state
import notices { Notices }
import router
import time
import extra/sortable
import widgets/dialog
import ./desk
import ./papers { Stage }

pub type Form =
  | move(requirement_id: Int, to: Stage, drop: sortable.Move<Int>?)
  | substitutes(requirement_id: Int)
  | new_client
  | profile
  | dates
  | new_requirement
  | requirement(id: Int)
  | new_substitute(requirement_id: Int)

data Opened { form: Form, client_id: Int? }

var opened: Opened? = none

// If another tab deletes the client, their form mustn't be saved to whoever shows next. A new
// client's form is nobody's yet.
pub live shown: Form? = if @opened is some(it)
    and (it.form is :new_client or it.client_id == desk.client?.id) {
  it.form
} else {
  none
}

pub fn open(form: Form) {
  desk.catch_up()
  @opened = Opened { form, client_id: desk.client?.id }
}

// `drop` says where in its new column a card that was dragged is to go.
pub fn open_move(requirement_id: Int, to: Stage, drop: sortable.Move<Int>? = none) {
  open(:move(requirement_id, to, drop))
}

pub fn close() { @opened = none }

pub const form_id = "open-form"

// A stray click outside doesn't close it, since that would lose what has been typed. The form
// inside edits a Draft, so that what another tab saves meanwhile comes in beside the coach's own
// changes.
pub view FormDialog(title: Str, children: view()) {
  task guard_typing {
    run while form_state.is_dirty(form_id)

    await router.ask_before_leaving("Leave without saving?")
  }

  <dialog.AlertDialog aria-label={title} on.close={close()}>children()</dialog.AlertDialog>
}

// This stays in view as a long form scrolls.
pub view FormFooter(accept: Str = "Save", mistake: Str) {
  <footer>
    <Notices class="alert danger" fields_shown_elsewhere/>

    // A field's own message stays beside it, and is repeated here in case that scrolls away.
    for notice in notices.all.filter(it => it.field is not none and it.kind == :invalid)
        key notice.id {
      <p class="alert danger" aria-hidden="true">{notice.text}</p>
    }
    if not mistake.is_empty() { <p class="alert danger" role="alert">{mistake}</p> }
    <button type="button" on.click={close()}>"Cancel"</button>
    <button class="primary">{accept}</button>
  </footer>
}

pub view DateField(label: Str, hint: Str? = none, edit date: Draft<time.Date?>) {
  <label>
    {label}
    <input type="date" aria-label={label} aria-description={hint} value={edit @date}/>
    if hint is some(text) { <small>{text}</small> }
  </label>
}
