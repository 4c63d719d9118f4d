import ./helpers { bundle_of, paper }

fn client(id: Int, name: Str) -> Client { Client { id, profile: Profile { name } } }

fn read_back(clients: List<Client>) -> Caseload? { from_backup(json.encode(Caseload { clients })) }

test "a backup gives back all that's known about a client" (generated: Client) {
  // The page gives each card and each paper an id of its own.
  var saved = copy generated
  for at, edit card in saved.bundle.requirements {
    card.id = at
    card.paper.id = 0
    for place, edit other in card.substitutes { other.id = place + 1 }
  }

  expect read_back([saved]) == Caseload { clients: [saved] }
}

test "a backup in which two clients share an id is refused, since one would be lost" {
  expect read_back([client(1, "Amal"), client(2, "Olena")]) is not none
  expect read_back([client(1, "Amal"), client(1, "Olena")]) is none
}

test "a backup in which a substitute has its paper's id is refused" {
  var amal = Client { ..client(1, "Amal"), bundle: bundle_of([paper("Diploma")]) }
  amal.bundle.requirements[0].substitutes = [paper("Transcript")]
  expect read_back([amal]) is not none
  amal.bundle.requirements[0].substitutes[0].id = 1
  expect read_back([amal]) is none
}

test "a real client who's renamed is still the one in an earlier backup" {
  backup = Caseload { clients: [client(7, "Amal")] }
  var caseload = copy backup
  caseload.clients[0].set_profile(Profile { name: "Amal Haddad" }, 8)
  caseload.restore(backup)
  expect caseload == backup
}
