// Which names are added to a description by position or depth, as a guard against a wrong match.
import json
import landmark { Address, Feature, Match, Node, Options, Stability, Tree }
import ./helpers { twins }

fn in_session(session: Str) -> Tree { twins([:named("session", session, 1), :position(100)]) }

fn in_build(build: Str) -> Tree {
  twins([:named("tag", "td", 90), :position(80)], on_root: [:named("build", build, 5)])
}

// The node's address in words, with each description's clues in alphabetical order.
fn sorted_address_text(tree: Tree, node: Node, options: Options = Options {}) -> Text {
  landmark.describe(tree, node, options).descriptions
    .map(each => "{each.clues.map(clue => "{clue}").sorted().join(", ")} ({each.weight})")
    .join(" | ")
}

test "a node isn't lost when its session changes" {
  expect sorted_address_text(in_session("a"), 2) == "position 1 (100)"
  expect landmark.find(in_session("b"), landmark.describe(in_session("a"), 2))
    == :found(Match { node: 2, votes: 100, out_of: 100 })
}

test "a node isn't lost when an ancestor's build number changes" {
  expect sorted_address_text(in_build("a"), 2) == `position 1, tag="td" (80)`
  expect landmark.find(in_build("b"), landmark.describe(in_build("a"), 2))
    == :found(Match { node: 2, votes: 80, out_of: 80 })
}

test "a node's own name is added if it's rated 50, but not 49" {
  expect sorted_address_text(twins([:named("class", "x", 50)]), 2) == `class="x", position 1 (1)`
  expect sorted_address_text(twins([:named("class", "x", 49)]), 2) == "position 1 (1)"
}

test "an ancestor's name is judged by its clue's rating" {
  expect sorted_address_text(twins([:position(80)], on_root: [:named("id", "list", 55)]), 2)
    == `inside id="list", position 1 (50)`
  expect sorted_address_text(twins([:position(80)], on_root: [:named("id", "list", 54)]), 2)
    == "position 1 (80)"
}

test "an ancestor's name is added even if the node's own is left out" {
  tree = twins([:named("session", "a", 1), :position(80)], on_root: [:named("id", "list", 100)])
  expect sorted_address_text(tree, 2) == `inside id="list", position 1 (80)`
}

// Twins with one name on their root, and one of their own.
fn rated(above: (Str, Stability), own: (Str, Stability), position: Stability) -> Tree {
  on_root = [Feature.named("id", above.0, above.1)]
  twins([:named("class", own.0, own.1), :position(position)], on_root)
}

test "a name that isn't needed loses its node only if it was expected to last" (
  above: Stability,
  own: Stability,
  position: Stability,
) {
  address = landmark.describe(rated(("a", above), ("a", own), position), 2)
  expect (landmark.find(rated(("b", above), ("a", own), position), address) is :lost)
    == (above >= 55)
  expect (landmark.find(rated(("a", above), ("b", own), position), address) is :lost) == (own >= 50)
}

test "a flimsy name is used if it's needed to single out the node" {
  var tree = Tree.new()
  root = tree.add(none, [])
  for class in ["a", "b"] {
    list = tree.add(root, [:named("class", class, 10)])
    for _ in 0..2 { tree.add(list, [:position(80)]) }
  }

  expect sorted_address_text(tree, 6) == `inside class="b", position 1 (9)`
}

fn three_divs(stability: Stability) -> Tree {
  var tree = Tree.new()
  for node in 0..3 {
    tree.add(Node.of(node - 1), [:named("tag", "div", stability)])
  }

  tree
}

test "a description by depth is given only stable names too" {
  // With any reach, it's the only div that's both inside another and contains one.
  no_reach = Options { reach: 0 }
  expect sorted_address_text(three_divs(90), 1, no_reach)
    == `child of a root, inside tag="div", tag="div" (1)`
  expect sorted_address_text(three_divs(30), 1, no_reach) == "child of a root (1)"
}

test "what a node contains is used before its depth, and calls for no guard" {
  expect sorted_address_text(three_divs(90), 1) == `contains tag="div", inside tag="div" (81)`
  expect sorted_address_text(three_divs(30), 1) == `contains tag="div", inside tag="div" (27)`
}

test "an address that was saved with a flimsy name still relies on it" {
  saved = json.decode<Address>(
    `{"descriptions":[{"clues":[{"place":{"up":0},"fact":{"position":1}},`
      + `{"place":{"up":0},"fact":{"named":["session","a"]}}],"weight":1}]}`
  )

  expect "{saved}" == `position 1, session="a" (1)`
  expect landmark.find(in_session("a"), saved) == :found(Match { node: 2, votes: 1, out_of: 1 })
  expect landmark.find(in_session("b"), saved) == :lost
}
