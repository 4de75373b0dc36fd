import ./clue { Clue, Place }

fn named(place: Place, value: Str) -> Clue { Clue { place, fact: :named("is", value) } }

fn spelled(tree: Tree, node: Node) -> Map<Clue, Stability> {
  Map.of_pairs(clues_about(tree, node).map((clue, stability) => (tree.spell(clue), stability)))
}

test "a node's clues come from itself and its ancestors, and weaken with distance" {
  var tree = Tree()
  form = tree.add(none, [:named("is", "form", 90)])
  tree.add(form, [:named("is", "sibling", 90)])
  button = tree.add(form, [:named("is", "button", 80), :position(30)])
  tree.add(button, [:named("is", "child", 90)])

  expected: List<(Clue, Stability)> = [
    (named(:up(0), "button"), 80),
    (Clue { place: :up(0), fact: :position(1) }, 30),
    (named(:up(1), "form"), 45),
    (Clue { place: :up(1), fact: :position(0) }, 1),
    (Clue { place: :up(1), fact: :root }, 1),
    (named(:any_ancestor, "form"), 81),
    (Clue { place: :any_ancestor, fact: :position(0) }, 1),
    (Clue { place: :any_ancestor, fact: :root }, 1),
  ]

  expect spelled(tree, button) == Map.of_pairs(expected)
}

test "a feature that several ancestors share has the best of their ratings" {
  (outer, inner) = each((100, 10), (10, 100))
  var tree = Tree()
  tree.add(none, [:named("is", "panel", outer)])
  tree.add(0, [:named("is", "panel", inner)])
  leaf = tree.add(1, [])
  expect spelled(tree, leaf).get(named(:any_ancestor, "panel")) == 90
}

test "every rating is rounded up, at any distance" {
  rating = each(1..=100)
  var tree = Tree()
  tree.add(none, [:named("is", "top", rating)])
  for parent in 0..101 { tree.add(parent, []) }
  for levels in [1, 2, 7, 33, 99, 101] {
    clues = spelled(tree, levels)
    expect clues.get(named(:up(levels), "top")) == (rating + levels) / (levels + 1)
    expect clues.get(named(:any_ancestor, "top")) == rating - rating / 10
  }
}

test "a feature that's listed twice has the better rating" {
  (first, second) = each((70, 20), (20, 70))
  var tree = Tree()
  tree.add(none, [:named("is", "row", first), :named("is", "row", second)])
  tree.add(none, [:position(first), :position(second)])
  expect spelled(tree, 0).get(named(:up(0), "row")) == 70
  expect spelled(tree, 1).get(Clue { place: :up(0), fact: :position(1) }) == 70
}
