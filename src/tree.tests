import ./samples { center, ids, nobody, person, tree_of }

test "a contact's round is the length of their chain, whatever the order of their ids" {
  tree = tree_of("en", 1, [person("en", 1, 3), person("en", 1, center), person("en", 1, 2)])
  expect tree.rounds() == Map.of_pairs([(ContactId(2), 1), (ContactId(3), 2), (ContactId(1), 3)])
}

test "a branch that nobody calls, a circle and a missing caller have no rounds" {
  callers = [nobody, 1, 4, 3, 99]
  expect tree_of("en", 1, callers.map(by => person("en", 1, by))).rounds().is_empty()
}

test "rounds are counted afresh from anyone who is warned" {
  tree = tree_of("en", 1, [center, 1, 2, nobody, 4, nobody].map(by => person("en", 1, by)))
  rounds = tree.rounds(ids([2, 4, 99]))
  expect tree.contacts.keys().map(id => rounds.get(id)) == [1, 0, 1, 0, 1, none]
  expect rounds.size == 5
}

expect is_name("Ana Māhoe") and not is_name(" ") and not is_name("a\nb")
expect is_name("é".repeat(100)) and not is_name("é".repeat(101))
expect is_phone("+6421555") and is_phone("111") and not is_phone("+") and not is_phone("55 55")
expect is_language("pt-br") and not is_language("EN") and not is_language("e")
