// Describes nodes all over pages of 5,000, and prints the longest time for each kind of page. It
// also compares refreshing with a find and a describe.
import landmark { Address, Feature, Node, Tree }
import random
import /tests/helpers { has_every_vote, tag }
import ./support/features { noisy_features, varied_features }

const size = 5_000

// This is many times what any of these pages takes, to leave room for a slow or busy machine.
const time_limit = 250ms

// The cards and the wrappers come in blocks of 100 nodes, which is as much as the reach allows.
// Wrappers are the hardest case, since each one is a group for all of those inside it.
type Shape = varied | noise | cart | cards | equal_cards | wrappers | equal_wrappers

fn add_row(edit tree: Tree) {
  row = tree.add(0, [tag("tr"), :named("class", "row", 50)])
  tree.add(row, [tag("td"), :named("text", "item {row}", 70)])
  tree.add(tree.add(row, [tag("td")]), [tag("button"), :named("text", "Remove", 70)])
}

// Each part's parent is one of the `spread` before it. Blocks differ only in their texts and ids.
fn add_block(edit tree: Tree, edit rng: random.Rng, spread: Int, is_equal: Bool) {
  var layout = random.new(2)
  top = tree.add(0, [tag("article")])
  for part in 0..99 {
    var features: List<Feature> = [tag("{layout.below(12)}"), :named("class", "part {part}", 60)]
    if layout.below(2) == 0 {
      features.push(:named("text", "{part} {if is_equal { 0 } else { rng.below(3) }}", 70))
    }

    if not is_equal { features.push(:named("id", "{tree.size()}", 30)) }
    tree.add(top + part - layout.below(min(part + 1, spread)), features)
  }
}

fn page_of(shape: Shape) -> Tree {
  var tree = Tree.new(), rng = random.new(1)
  tree.add(none, [tag("body")])
  while tree.size() < size {
    match shape {
      :varied => tree.add(rng.below(tree.size()), varied_features(tree.size(), edit rng))
      :noise => tree.add(rng.below(tree.size()), noisy_features(edit rng))
      :cart => add_row(edit tree)
      :cards => add_block(edit tree, edit rng, spread: 10, is_equal: false)
      :equal_cards => add_block(edit tree, edit rng, spread: 10, is_equal: true)
      :wrappers => add_block(edit tree, edit rng, spread: 1, is_equal: false)
      :equal_wrappers => add_block(edit tree, edit rng, spread: 1, is_equal: true)
    }
  }

  tree
}

// The best of three, in case the machine was busy with something else.
fn time_of(work: fn() -> Bool) -> Duration {
  var best = 1h
  for _ in 0..3 {
    started = Clock.monotonic()
    if not work() { panic("a timed call gave the wrong answer") }
    best = min(best, Clock.monotonic() - started)
  }

  best
}

// Only the last description is wrong, so a refresh has to test them all and then describe the node.
fn worn(address: Address, tree: Tree) -> Address {
  Address { descriptions: address.descriptions + landmark.describe(tree, 0).descriptions[..1] }
}

fn main() -> u8 {
  for shape in Shape.all {
    tree = page_of(shape)
    var longest = 0s, refreshing = 0s, allowed = 0s
    for node in 0..size by 111 {
      address = landmark.describe(tree, node)
      if not has_every_vote(tree, node, address) {
        panic("node {node} wasn't found in its own tree")
      }

      describing = time_of(() => landmark.describe(tree, node) == address)
      longest = max(longest, describing)

      saved = worn(address, tree)
      allowed += describing + time_of(() => landmark.find(tree, saved) != :lost)
      refreshing += time_of(() => landmark.refresh(tree, node, saved) == address)
    }

    Console.print("{shape.name}: {longest}, and refreshing took {refreshing} against {allowed}")
    if longest > time_limit { return 1 }

    // These should be about equal. The rest is room for a busy machine.
    if refreshing > allowed * 3 / 2 + 50ms { return 1 }
  }

  0
}
