import ./clue { Clue, Stability }
import ./tree { Feature }

// Makes a node for each word, with a feature for each of its letters.
fn nodes(words: [Str]) -> Tree {
  var tree = Tree()
  for word in words {
    tree.add(none, word.char_list().map(letter => Feature.named("has", "{letter}", 50)))
  }

  tree
}

fn voters(letters: [(Str, Stability)]) -> Address {
  descriptions = letters.map(((letter, weight)) => {
    Description { clues: [Clue { place: :up(0), fact: :named("has", letter) }], weight }
  })

  Address { descriptions }
}

test "the node with the most votes is found" {
  outcome = find(nodes(["a", "bc"]), voters([("a", 90), ("b", 50), ("c", 50)]))
  expect outcome == :found(Match { node: 1, votes: 100, out_of: 190 })
}

test "a stable description outvotes a flimsy one" {
  outcome = find(nodes(["a", "b"]), voters([("a", 20), ("b", 90)]))
  expect outcome == :found(Match { node: 1, votes: 90, out_of: 110 })
}

test "one surviving description is enough" {
  outcome = find(nodes(["x", "b"]), voters([("a", 90), ("b", 1)]))
  expect outcome == :found(Match { node: 1, votes: 1, out_of: 91 })
}

test "descriptions that each fit several nodes can still agree on one" {
  outcome = find(nodes(["a", "ab", "b"]), voters([("a", 50), ("b", 50)]))
  expect outcome == :found(Match { node: 1, votes: 100, out_of: 100 })
}

test "a tie lists every node that tied, and no runner-up" {
  address = voters([("a", 80), ("b", 50), ("c", 30)])
  expect find(nodes(["a", "b", "bc", "x", "a"]), address) == :ambiguous([0, 2, 4])
  expect find(nodes(["abc", "abc"]), address) == :ambiguous([0, 1])
}

test "a node is lost if nothing gets a vote" {
  expect find(each(nodes([]), nodes(["x"]), nodes(["x", "y"])), voters([("a", 90)])) == :lost
}
