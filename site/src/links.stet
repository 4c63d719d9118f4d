// "Needs first" links one requirement to another. This file puts them in order, or finds the loop
// that prevents it.
import ./requirements { Requirement }

// Each of `in_turn` comes after all that it links to. Each of `stuck` links to one of `stuck`.
data Sorted { in_turn: List<Requirement>, stuck: List<Requirement> }

fn sort(cards: [Requirement]) -> Sorted {
  var in_turn = List<Requirement>(), rest: List<Requirement> = cards
  while rest.find_where(card => not rest.any(other => card.links_to(other.id))) is some(at) {
    in_turn.push(rest.remove(at))
  }

  Sorted { in_turn, stuck: rest }
}

// Puts each requirement after those that it links to, and otherwise keeps their order. Returns none
// if there's a loop.
pub fn in_turn(cards: [Requirement]) -> List<Requirement>? {
  sorted = sort(cards)
  if sorted.stuck.is_empty() { sorted.in_turn } else { none }
}

// Returns the requirements of one loop, each of which needs the next, or none if there's no loop.
pub fn find_loop(cards: [Requirement]) -> List<Requirement>? {
  stuck = sort(cards).stuck
  var path: List<Requirement> = [try stuck.first()]

  // Those that only lead into the loop are left behind when the path meets itself.
  loop {
    next = stuck.first_where(other => path[path.size - 1].links_to(other.id))
      else panic("each that's stuck links to one that is")
    if path.find(next) is some(start) { return path[start..] }
    path.push(next)
  }
}

pub fn are_sound(cards: [Requirement]) -> Bool {
  ids = cards.map(card => card.id)
  cards.all(card => card.all_papers().all(paper => paper.terms.needs.all(id => ids.has(id))))
    and find_loop(cards) is none
}

pub spec fn has_loop(cards: [Requirement]) -> Bool {
  any ids: List<Int> { is_loop(ids, cards) }
}

// If each of some requirements needs one of them, none can ever go first.
pub spec fn is_loop(ids: [Int], cards: [Requirement]) -> Bool {
  not ids.is_empty() and every id in ids {
    any card in cards {
      card.id == id and any next in ids { card.links_to(next) }
    }
  }
}
