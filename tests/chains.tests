// Long chains of like nodes, in which a search that gains one level at a time would crawl.
import landmark { Node, Options, Tree }
import random

// Each number in `order` adds a node to the end of that chain.
fn chains(order: [Size]) -> Tree {
  var tree = Tree.new(), ends = Map<Size, Node>()
  for chain in order {
    ends[chain] = tree.add(ends.get(chain), [:named("kind", "sum", 85)])
  }

  tree
}

test "a few clues will do, whatever order the chains were added in" (seed: u32) {
  var rng = random.new(seed), order = List<Size>()
  length = 100 + rng.below(50)
  for chain in 0..1 + rng.below(4) {
    order.grow_by(if rng.below(4) == 0 { 1 + rng.below(150) } else { length }, chain)
  }

  if rng.below(3) == 0 { rng.shuffle(edit order) }
  tree = chains(order)
  for node in [rng.below(tree.size()), tree.size() - 1] {
    expect landmark.describe(tree, node, Options { budget: 0 }).descriptions[0].clues.size <= 30
  }
}
