// "Needs first" links one requirement to another. This file puts them in order, or finds the loop
// that prevents it.
import ./requirements { Requirement }

data Sorted { in_turn: List<Requirement>, stuck: List<Requirement> }

fn sort(cards: [Requirement]) -> Sorted {
  claim is_permutation(result.in_turn + result.stuck, cards)
  claim are_in_turn(result.in_turn)
  claim every card in result.stuck {
    any other in result.stuck { card.links_to(other.id) }
  }

  var in_turn = List<Requirement>(), rest: List<Requirement> = cards
  while rest.find_where(card => not rest.any(other => card.links_to(other.id))) is some(at) {
    invariant every card in in_turn {
      every other in rest { not card.links_to(other.id) }
    }

    decreases rest.size

    in_turn.push(rest.remove(at))
  }

  Sorted { in_turn, stuck: rest }
}

// Puts each requirement after those that it links to, and otherwise keeps their order. Returns none
// if there's a loop.
pub fn in_turn(cards: [Requirement]) -> List<Requirement>? {
  claim (result is none) == has_loop(cards)
  claim if result is some(ordered) { is_permutation(ordered, cards) and are_in_turn(ordered) }

  sorted = sort(cards)
  proof stuck_means_a_loop(cards, sorted)
  if sorted.stuck.is_empty() { sorted.in_turn } else { none }
}

// Returns the requirements of one loop, each of which needs the next, or none if there's no loop.
pub fn find_loop(cards: [Requirement]) -> List<Requirement>? {
  claim (result is not none) == has_loop(cards)
  claim if result is some(found) {
    not found.is_empty() and every at, card in found {
      cards.has(card) and card.links_to((found.get(at + 1) else found[0]).id)
    }
  }

  sorted = sort(cards)
  proof stuck_means_a_loop(cards, sorted)
  stuck = sorted.stuck
  var path: List<Requirement> = [try stuck.first()]

  // Those that only lead into the loop are left behind when the path meets itself.
  loop {
    invariant path.size > 0 and every card in path { stuck.has(card) }
    invariant every at in 1..path.size { path[at - 1].links_to(path[at].id) }

    next = stuck.first_where(other => path[path.size - 1].links_to(other.id))
      else panic("each that's stuck links to one that is")
    if path.find(next) is some(start) { return path[start..] }
    path.push(next)
  }
}

pub fn are_sound(cards: [Requirement]) -> Bool {
  claim result == (not has_loop(cards) and all_lead_somewhere(cards))

  ids = cards.map(card => card.id)
  cards.all(card => card.all_papers().all(paper => paper.terms.needs.all(id => ids.has(id))))
    and find_loop(cards) is none
}

pub spec fn has_loop(cards: [Requirement]) -> Bool {
  any ids: List<Int> { is_loop(ids, cards) }
}

// If each of some requirements needs one of them, none can ever go first.
pub spec fn is_loop(ids: [Int], cards: [Requirement]) -> Bool {
  not ids.is_empty() and every id in ids {
    any card in cards {
      card.id == id and any next in ids { card.links_to(next) }
    }
  }
}

pub spec fn all_lead_somewhere(cards: [Requirement]) -> Bool {
  every card in cards {
    every id: Int {
      if card.links_to(id) {
        any other in cards { other.id == id }
      }
    }
  }
}

pub spec fn are_in_turn(cards: [Requirement]) -> Bool {
  every later in 0..cards.size {
    every at in 0..=later { not cards[at].links_to(cards[later].id) }
  }
}

proof fn stuck_means_a_loop(cards: [Requirement], sorted: Sorted) {
  require is_permutation(sorted.in_turn + sorted.stuck, cards) and are_in_turn(sorted.in_turn)
  require every card in sorted.stuck {
    any other in sorted.stuck { card.links_to(other.id) }
  }

  claim sorted.stuck.is_empty() == not has_loop(cards)

  prove if not sorted.stuck.is_empty() { is_loop(sorted.stuck.map(card => card.id), cards) }
  prove every ids: List<Int> {
    if sorted.stuck.is_empty() { not is_loop(ids, cards) }
  } by {
    none_in_turn_is_a_loop(sorted.in_turn, ids)
  }
}

// The first card of a loop would link to one that doesn't come before it.
proof fn none_in_turn_is_a_loop(cards: [Requirement], ids: [Int]) {
  require are_in_turn(cards)
  claim not is_loop(ids, cards)

  first =
    cards.find_where(card => ids.has(card.id) and ids.any(next => card.links_to(next))) else return
  prove every at in first..cards.size { not cards[first].links_to(cards[at].id) }
}
