import ./tree { Feature }

fn kind(value: Str, stability: Stability) -> Feature { :named("is", value, stability) }

fn clue_texts(tree: Tree, node: Node, reach: Reach) -> List<Text> {
  clues_nearby(tree, node, reach).map(rated => "{tree.spell(rated.clue)} ({rated.stability})")
}

// 0 list
//   1 row
//     2 label
//     3 button
//       4 icon
//   5 footer
// 6 another list, and another row
fn sample() -> Tree {
  var tree = Tree()
  tree.add(none, [kind("list", 100)])
  tree.add(0, [kind("row", 80), :position(100)])
  tree.add(1, [kind("label", 70)])
  tree.add(1, [kind("button", 90), :position(100)])
  tree.add(3, [kind("icon", 1)])
  tree.add(0, [kind("footer", 100)])
  tree.add(none, [kind("list", 100), kind("row", 100)])
  tree
}

test "a node's nearby clues are about the named features below it, and below its groups" {
  expect clue_texts(sample(), 3, reach: 3) == [
    `contains is="icon" (1)`,
    `in the is="row" that contains is="label" (63)`,
    `in the is="row" that contains is="button" (72)`,
    `in the is="row" that contains is="icon" (1)`,
  ]
}

test "the reach counts all of the nodes below the node or its group" {
  expect [0, 1, 2, 3, 4, 5, Int.max_value()].map(reach => clue_texts(sample(), 3, reach).size)
    == [0, 1, 1, 4, 4, 9, 9]
  expect clue_texts(sample(), 0, reach: 4).is_empty()
    and clue_texts(sample(), 0, reach: 5).size == 5
}

test "a group's own rating counts, and the best of those below it" {
  (first, second) = each((100, 10), (10, 100))
  var tree = Tree()
  tree.add(none, [kind("panel", 100)])
  tree.add(0, [kind("panel", first / 2), kind("panel", second / 2)])
  tree.add(1, [])
  tree.add(2, [kind("text", first)])
  tree.add(3, [kind("text", second)])
  expect clue_texts(tree, 2, reach: 100)
    == [`contains is="text" (90)`, `in the is="panel" that contains is="text" (45)`]
}

test "a nearby clue's rating is rounded up" {
  rating = each(1..=100)
  (group, held) = each((rating, 100), (100, rating))
  var tree = Tree()
  tree.add(tree.add(tree.add(none, [kind("row", group)]), []), [kind("text", held)])
  tree.add(none, [kind("row", 100)])
  expect clues_nearby(tree, 1, 100).map(rated => rated.stability)
    == [held - held / 10, rating - rating / 10]
}

test "a feature that only one node has makes no group clues" {
  expect clue_texts(sample(), 4, reach: 1).is_empty()

  var tree = sample()
  tree.add(none, [kind("button", 90)])
  expect clue_texts(tree, 4, reach: 1) == [`in the is="button" that contains is="icon" (1)`]
}
