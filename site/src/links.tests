import ./helpers { bundle_of, needing, paper }

type Id = Int where 1 <= it <= 5

fn cards_needing(needs: [List<Int>]) -> List<Requirement> {
  bundle_of(needs.map(ids => needing(paper("Paper"), ids))).requirements
}

test "a loop leaves out the requirements that only lead into it, or out of it" {
  cards = cards_needing([[2], [5, 3], [4], [2], []])
  expect find_loop(cards)?.map(card => card.id) == [2, 3, 4]
}

test "two ways to the same requirement aren't a loop" {
  expect are_sound(cards_needing([[2, 3], [4], [4], []]))
}

test "a loop is found just if some requirement leads back to itself" (pairs: List<(Id, Id)>) {
  needs = List.filled_by(5, at => pairs.filter(it => it.0 == at + 1).map(it => Int(it.1)))
  var leads = Set.of(pairs)
  for middle in 1..=5 {
    for (from, to) in leads.filter(it => it.1 == middle) {
      for (_, end) in leads.filter(it => it.0 == to) { leads.add((from, end)) }
    }
  }

  found = find_loop(cards_needing(needs))
  expect (found is not none) == leads.any(((from, to)) => from == to)
  cards = found else return
  for at, card in cards { expect card.links_to(cards[(at + 1) % cards.size].id) }
}
