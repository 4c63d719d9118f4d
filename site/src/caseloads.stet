// A caseload is all that the page saves: the coach's clients, each with a bundle.
import json { Json }
import unicode
import ./bundles { Bundle }
import ./entries
import ./links
import ./papers { Money }

// `recipient` is the body that gets the bundle, and `contact` is who the client can ask for help.
pub data Profile {
  name: Text,
  profession: Text = "",
  recipient: Text = "",
  contact: Text = "",
  currency: Text = "$",
}

pub fn Profile.tidied(self) -> Profile {
  Profile {
    name: entries.required_text(@name, "Enter the client’s name."),
    profession: unicode.trim(@profession),
    recipient: unicode.trim(@recipient),
    contact: unicode.trim(@contact),
    currency: unicode.trim(@currency),
  }
}

// A sign goes right against its number, as in €40, and a code stands apart, as in CHF 40.
pub fn Profile.price(self, amount: Money) -> Text {
  gap = if @currency.bytes.last() is some('a'..='z' | 'A'..='Z' | '.') { " " } else { "" }
  cents = amount.units % 100
  fraction = if cents == 0 { "" } else { ".{cents.zero_pad(2)}" }
  "{@currency}{gap}{(amount.units / 100).with_commas()}{fraction}"
}

expect Profile { name: "" }.price(1250.05) == "$1,250.05"
expect Profile { name: "", currency: "CHF" }.price(40) == "CHF 40"

pub data Client {
  key id: Int,
  profile: Profile,
  bundle: Bundle = Bundle {},
  is_example: Bool = false,
}

// An example that's given a new name has become a real client. It needs an id of its own, since
// every browser's examples have the same ones, and a backup from another would replace it.
pub fn Client.set_profile(edit self, profile: Profile, unused_id: Int) {
  if @is_example and profile.name != @profile.name {
    @is_example = false
    @id = unused_id
  }

  @profile = profile
}

pub data Caseload { clients: List<Client> }
pub Caseload is Json

pub fn Caseload.client(self, id: Int) -> edit Client? {
  @clients.first_where(client => client.id == id)
}

pub fn Caseload.restore(edit self, backup: Caseload) {
  // Nobody is lost, and a client who isn't in the backup is left alone.
  claim every earlier in old @clients {
    @clients.has(earlier) or any it in backup.clients { it.id == earlier.id }
  }

  claim every saved in backup.clients {
    any it in @clients { it.id == saved.id and backup.clients.has(it) }
  }

  for client in backup.clients {
    if edit @client(client.id) is some(known) { known = client } else { @clients.push(client) }
  }
}

// Returns none unless the text is a caseload in which ids tell clients, cards and papers apart,
// and no link makes a loop or leads to nothing.
pub fn from_backup(text: Str) -> Caseload? {
  claim if result is some(read) {
    every client in read.clients {
      not links.has_loop(client.bundle.requirements)
        and links.all_lead_somewhere(client.bundle.requirements)
    }
  }

  caseload = try json.try_decode<Caseload>(text)
  if not are_distinct(caseload.clients.map(client => client.id)) { return none }
  for client in caseload.clients {
    cards = client.bundle.requirements
    if not are_distinct(cards.map(card => card.id)) { return none }
    if not cards.all(card => are_distinct(card.all_papers().map(paper => paper.id))) { return none }
    if not links.are_sound(cards) { return none }
  }

  caseload
}

fn are_distinct(ids: [Int]) -> Bool { Set.of(ids).size == ids.size }
