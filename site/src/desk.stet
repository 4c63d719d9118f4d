// The page's state: today's date, the saved caseload, and which client is open.
import locale
import storage
import ./caseloads { Caseload, Client }
import ./requirements { Requirement }
import ./days { EnteredDay }
import ./examples

pub var today = local_today()

// A tab may stay open overnight, and a paper may run out meanwhile.
task follow_the_date {
  loop {
    await sleep(30s)
    @today = local_today()
  }
}

fn local_today() -> EnteredDay {
  date = locale.local_date(Clock.now()) else panic("the device has a time zone")
  date.day_number()
}

live saved = storage.slot("caseload", examples.caseload(@today))
live open_id = storage.slot("open-client", 0, area: :session)

pub live caseload = @saved.value
pub live is_unreadable = @saved.is_unreadable
pub live client = @caseload.client(@open_id.value) else @caseload.clients.first()

pub fn open(id: Int) { @open_id.set(id) }

pub fn change(make_change: pure fn(edit Caseload)) { @saved.change(make_change) }

pub fn change_client(make_change: pure fn(edit Client)) {
  id = @client?.id else return
  change(all => if edit all.client(id) is some(found) { make_change(edit found) })
}

pub fn change_requirement(id: Int, make_change: pure fn(edit Requirement)) {
  change_client(it => if edit it.bundle.requirement(id) is some(found) { make_change(edit found) })
}

// Ids are random, so that two tabs don't give out the same one.
pub fn new_id() -> Int { Random.below(1 << 48) }
