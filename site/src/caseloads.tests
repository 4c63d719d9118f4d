import ./days
import ./handouts
import ./helpers { as_saved, bundle_of, needing, paper }
import ./outlooks

fn client(id: Int, name: Str) -> Client { Client { id, profile: Profile { name } } }

fn read_back(clients: List<Client>) -> Caseload? { from_backup(json.encode(Caseload { clients })) }

test "a backup gives back all that's known about a client" (generated: Client) {
  saved = Client { ..generated, bundle: as_saved(generated.bundle) }
  expect read_back([saved]) == Caseload { clients: [saved] }
}

test "a backup in which two clients share an id is refused, since one would be lost" {
  expect read_back([client(1, "Amal"), client(2, "Olena")]) is not none
  expect read_back([client(1, "Amal"), client(1, "Olena")]) is none
}

test "a backup in which a substitute has its paper's id is refused" {
  var amal = Client { ..client(1, "Amal"), bundle: bundle_of([paper("Diploma")]) }
  amal.bundle.requirements[0].substitutes = [paper("Transcript")]
  expect read_back([amal]) is not none
  amal.bundle.requirements[0].substitutes[0].id = 1
  expect read_back([amal]) is none
}

test "a backup with a loop or a link to nothing is refused, even on a substitute" {
  bundle = bundle_of([paper("Translation"), needing(paper("Evaluation"), [1]), paper("Check")])
  var amal = Client { ..client(1, "Amal"), bundle }
  (id, is_sound) = each((1, false), (2, false), (3, true), (4, false))
  if each(false, true) {
    amal.bundle.requirements[0].substitutes = [needing(paper("Statement"), [id])]
  } else {
    amal.bundle.requirements[0].paper.terms.needs = [id]
  }

  expect (read_back([amal]) is not none) == is_sound
}

test "a real client who's renamed is still the one in an earlier backup" {
  backup = Caseload { clients: [client(7, "Amal")] }
  var caseload = copy backup
  caseload.clients[0].set_profile(Profile { name: "Amal Haddad" }, 8)
  caseload.restore(backup)
  expect caseload == backup
}

// A coach's old files have to stay readable, so this has every part of the format, as it's written.
const sample = `{"clients":[{"id":7,"is_example":false,`
  + `"profile":{"name":"Samira","profession":"Nurse","recipient":"the Council","contact":"Jo","currency":"€"},`
  + `"bundle":{"dates":{"chosen_day":20940,"deadline":20950,"spare_days":5},"requirements":[`
  + `{"id":1,"title":"Conduct","paper":{"id":0,"progress":"needed","is_unobtainable":false,`
  + `"terms":{"name":"Check","wait":{"count":3,"unit":"weeks"},"cost":45.50,"lifespan":{"count":1,"unit":"months"},"opens":20880,"note":"Online."}},`
  + `"substitutes":[{"id":1,"progress":{"held":{"day":20800}},"is_unobtainable":true,"terms":{"name":"Prints","wait":{"count":1,"unit":"days"}}}]},`
  + `{"id":2,"title":"Degree","paper":{"id":0,"progress":{"applied":{"day":20870,"promised":20930}},"terms":{"name":"Review","wait":{"count":9,"unit":"days"}}}},`
  + `{"id":3,"title":"Language","paper":{"id":0,"progress":{"submitted":[{"day":20800,"printed_end":20960},20810]},"terms":{"name":"Exam","wait":{"count":0,"unit":"days"}}}}`
  + `]}}]}`

// Day 20878 is 1 March 2027. To last until 7 May, the check has to be issued on 8 April.
test "a backup file from the first version gives the plan that it was saved with" {
  [samira] =
    (from_backup(sample) else panic("it's a backup")).clients else panic("it has one client")
  sheet = handouts.of(samira, outlooks.of(samira.bundle, 20_878), 20_878)
  expect sheet.opening[1..] == ["Your day is 2 May 2027.", "You still need to pay €45.50."]
  expect sheet.steps.map(step => "{days.short(step.day)}, {step.title}") == [
    "18 Mar 2027, Apply for: Check",
    "8 Apr 2027, You should get: Check",
    "22 Apr 2027, You should get: Review",
    "2 May 2027, Send your papers to the Council",
  ]
  expect sheet.in_hand == ["Exam. It is good until 22 May 2027. You sent it on 23 December 2026."]
  expect samira.bundle.requirements[0].offers().is_empty()
}

// The review is due on 22 April, so the check then misses both the chosen date and the deadline.
test "a link is read from a backup file as it's written" {
  linked = sample.replace(`"note":"Online."`, `"note":"Online.","needs":[2]`)
  [samira] =
    (from_backup(linked) else panic("it's a backup")).clients else panic("it has one client")
  :no_window(found, []) = outlooks.of(samira.bundle, 20_878) else panic("the check is too late")
  expect found.map(it => days.short(it.too_late[0].days.first)) == ["13 May 2027", "13 May 2027"]
}

fn weekday_boxes(backup: Str) -> List<Bool> {
  cards = (from_backup(backup) else panic("it's a backup")).clients[0].bundle.requirements
  cards.flat_map(card => card.all_papers()).map(it => it.terms.is_weekdays_only)
}

test "a box for weekdays is ticked only where a backup file says so" {
  expect weekday_boxes(sample) == [false, false, false, false]
  ticked = sample.replace(`"name":"Prints"`, `"name":"Prints","is_weekdays_only":true`)
  expect weekday_boxes(ticked) == [false, true, false, false]
}
