// The page's state: today's date, the saved caseload, and which client is open.
import browser
import json
import locale
import storage
import extra/undo
import ./caseloads { Caseload, Client }
import ./requirements { Requirement }
import ./days { EnteredDay }
import ./examples

pub var today = local_today()

// A tab may stay open overnight, and a paper may run out meanwhile. A computer may wake without a
// word to the page, so the timer has to be quick.
task follow_the_date {
  document.on_visibilitychange(_ => catch_up())
  window.on_focus(_ => catch_up())
  window.on_pageshow(_ => catch_up())
  window.on_beforeprint(_ => catch_up())
  loop {
    await sleep(1s)
    catch_up()
  }
}

// Gives the device's date, which the page goes by from then on.
pub fn catch_up() -> ignorable EnteredDay {
  day = local_today()
  @today = day
  day
}

fn local_today() -> EnteredDay {
  date = locale.local_date(Clock.now()) else panic("the device has a time zone")
  date.day_number()
}

var history = undo.History<Caseload>.new(max_steps: 100)

const caseload_key = "caseload"

// Undoing after another tab has saved would erase that tab's work.
live saved =
  storage.slot(caseload_key, examples.caseload(@today), on.outside_change: @history.clear())

live open_id = storage.slot("open-client", 0, area: :session)

pub live caseload = @saved.value
pub live is_unreadable = @saved.is_unreadable
pub live client = @caseload.client(@open_id.value) else @caseload.clients.first()

// Clients that can't be read go as they were saved, since someone may be able to repair the file.
pub fn backup_text() -> Text {
  if @is_unreadable and Storage.get(:local, caseload_key) is some(text) { return text }
  json.encode(@caseload)
}

// The open client's card as it's saved now, even if this tab hasn't yet heard of the last save.
pub fn newest_requirement(id: Int) -> Requirement? {
  @saved.read_again()
  copy try (try @client).bundle.requirement(id)
}

pub fn open(id: Int) { @open_id.set(id) }

pub fn change<E>(make_change: pure fn(edit Caseload) fails E) fails E {
  catch_up()
  before = @saved.change(all => {
    earlier = copy all
    make_change(edit all)
    earlier
  })

  if before != @caseload { @history.record(before) }
}

pub fn change_client<E>(make_change: pure fn(edit Client) fails E) fails E {
  id = @client?.id else return
  change(all => if edit all.client(id) is some(found) { make_change(edit found) })
}

pub fn change_requirement(id: Int, make_change: pure fn(edit Requirement)) {
  change_client(it => if edit it.bundle.requirement(id) is some(found) { make_change(edit found) })
}

pub type Direction = back | forward

pub live can_undo = @history.can_undo()
pub live can_redo = @history.can_redo()

// This opens the client that it changes, so that nothing is undone out of sight.
pub fn retrace(direction: Direction) {
  catch_up()
  var restored = copy @caseload
  has_moved = if direction == :back {
    @history.undo(edit restored)
  } else {
    @history.redo(edit restored)
  }

  if not has_moved { return }

  changed = restored.clients.first_where(it => not @caseload.clients.has(it))?.id
  @saved.set(restored)
  if changed is some(id) { open(id) }
}

// Ids are random, so that two tabs don't give out the same one.
pub fn new_id() -> Int { Random.below(1 << 48) }
