import ./clue { Place }

fn kind_at(place: Place, kind: Str) -> Clue { Clue { place, fact: :named("kind", kind) } }

// 0 page
//   1 form
//     2 button
//     3 row
//       4 button
//   5 button
fn sample() -> Tree {
  var tree = Tree()
  tree.add(none, [:named("kind", "page", 90)])
  for (parent, kind) in [(0, "form"), (1, "button"), (1, "row"), (3, "button"), (0, "button")] {
    tree.add(parent, [:named("kind", kind, 90)])
  }

  tree
}

test "a clue looks at the node, at one ancestor or at all of them" {
  expect nodes_fitting(sample(), [kind_at(:up(0), "button")]) == [2, 4, 5]
  expect nodes_fitting(sample(), [kind_at(:up(1), "form")]) == [2, 3]
  expect nodes_fitting(sample(), [kind_at(:up(2), "form")]) == [4]
  expect nodes_fitting(sample(), [kind_at(:any_ancestor, "form")]) == [2, 3, 4]
}

test "a node has to fit every clue" {
  buttons_in_form = [kind_at(:up(0), "button"), kind_at(:any_ancestor, "form")]
  expect nodes_fitting(sample(), buttons_in_form) == [2, 4]
}

test "position and depth are clues too" {
  expect nodes_fitting(sample(), [Clue { place: :up(0), fact: :position(1) }]) == [3, 5]
  expect nodes_fitting(sample(), [Clue { place: :up(1), fact: :root }]) == [1, 5]
}

test "nothing is above a root, or in an empty tree" {
  expect nodes_fitting(sample(), [kind_at(:up(each(4, 1 << 56)), "page")]).is_empty()
  expect nodes_fitting(Tree(), [kind_at(:any_ancestor, "page")]).is_empty()
}

test "a feature is its name and its value, compared exactly" {
  var tree = Tree()
  for (name, value) in [
    ("kind", "a"),
    ("kind", "A"),
    ("kind", "a "),
    ("Kind", "a"),
    ("kin", "da"),
  ] {
    tree.add(none, [:named(name, value, 90)])
  }

  expect nodes_fitting(tree, [kind_at(:up(0), "a")]) == [0]
}

test "a node contains what's below it at any depth, but not what it has itself" {
  expect nodes_fitting(sample(), [kind_at(:below, "button")]) == [0, 1, 3]
  expect nodes_fitting(sample(), [kind_at(:below, "row")]) == [0, 1]
  expect nodes_fitting(sample(), [kind_at(:below, each("page", "menu"))]).is_empty()
}

fn in_group(group: Str, kind: Str) -> Clue { kind_at(:in_group("kind", group), kind) }

test "a group clue is true of all that's below the group, even the node that has the feature" {
  expect nodes_fitting(sample(), [in_group("form", "row")]) == [2, 3, 4]
  expect nodes_fitting(sample(), [in_group("row", "button")]) == [4]
}

test "a group clue is false without a group, and a group doesn't contain itself" {
  expect nodes_fitting(sample(), [in_group(each("menu", "button"), "button")]).is_empty()
  expect nodes_fitting(sample(), [in_group("row", "row")]).is_empty()
}

test "only the nearest ancestor that has the feature is the group" {
  var tree = sample()
  inner_form = tree.add(1, [:named("kind", "form", 90)])
  tree.add(inner_form, [:named("kind", "button", 90)])
  expect nodes_fitting(tree, [in_group("form", "row")]) == [2, 3, 4, inner_form]
}
