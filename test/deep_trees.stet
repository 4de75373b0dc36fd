// Describes nodes in long chains, where a description can need a clue for every level above its
// node. It fails if that's slow.
import landmark { Node, Options, Tree }
import random

// Each case takes about a second at most, so this leaves room for a slow or busy machine.
const time_limit = 15s

// A sum of 2,000 terms as a parser nests it, with a minus at some of its levels.
fn long_sum(minuses: [Node]) -> Tree {
  var tree = Tree.new()
  for node in 0..2_000 {
    operator = if minuses.has(node) { "-" } else { "+" }
    tree.add(Node.of(node - 1), [:named("operator", operator, 85)])
  }

  tree
}

fn is_quick(minuses: [Node], node: Node, options: Options) -> Bool {
  tree = long_sum(minuses)
  started = Clock.monotonic()
  address = landmark.describe(tree, node, options)
  time = Clock.monotonic() - started
  clues = address.descriptions.map(each => each.clues.size)
  Console.print("node {node}, minuses {minuses}, budget {options.budget}: {time}, clues {clues}")
  time < time_limit and landmark.find(tree, address) is :found(winner) and winner.node == node
}

fn main() -> u8 {
  if not is_quick([1_001], 1_000, Options {}) { return 1 }

  // Just above a minus, names tell a node from each one below it by a different clue. The budget
  // decides which parts of the search get to work on a description that long.
  var rng = random.new(1)
  for budget in [0, 2_000, 20_000] {
    for others in 0..3 {
      node = 1_000 + rng.below(200)
      minuses: List<Node> = [node + 1] + List.filled_by(others, _ => rng.below(2_000))
      if not is_quick(minuses, node, Options { budget }) { return 1 }
    }
  }

  0
}
