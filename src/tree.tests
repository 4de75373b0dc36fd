test "positions are counted among siblings, in whatever order nodes are added" {
  var tree = Tree()
  first_root = tree.add(none, [])
  first_child = tree.add(first_root, [])
  second_root = tree.add(none, [])
  cousin = tree.add(second_root, [])
  second_child = tree.add(first_root, [])
  expect [first_root, first_child, cousin].all(node => tree.has(node, :position(0)))
  expect [second_root, second_child].all(node => tree.has(node, :position(1)))
  expect tree.has(second_root, :root) and not tree.has(cousin, :root)
  expect tree.parent(cousin) == second_root and tree.parent(first_root) is none
}

test "a position has the user's rating, or else the lowest" {
  var tree = Tree()
  root = tree.add(none, [])
  plain = tree.add(root, [:named("kind", "row", 80)])
  rated = tree.add(root, [:position(40)])
  expect tree.facts(rated) == [RatedFact { fact: :position(1), stability: 40 }]
  expect tree.facts(plain) == [
    RatedFact { fact: tree.to_id_fact(:named("kind", "row")), stability: 80 },
    RatedFact { fact: :position(0), stability: 1 },
  ]
}

test "every ancestor is reached, in two chains that were built in turns" {
  var tree = Tree()
  for node in 0..300 { tree.add(Size.of(node - 2), []) }
  for node in 0..300 {
    for levels in 0..160 {
      expect tree.ancestor(node, levels) == Size.of(node - 2 * levels)
    }
  }
}

test "a feature has one id, and one that's in no node matches none" {
  var tree = Tree()
  tree.add(none, [:named("kind", "row", 80), :named("kind", "cell", 80)])
  tree.add(none, [:named("kin", "drow", 80), :named("kind", "row", 40)])
  expect tree.holders_of(tree.to_id_fact(:named("kind", "row"))) == [0, 1]
  expect tree.holders_of(tree.to_id_fact(:named("kind", "menu"))).is_empty()

  clue = Clue { place: :in_group("kin", "drow"), fact: :named("kind", "cell") }
  expect tree.spell(tree.to_id_clue(clue)) == clue
}
