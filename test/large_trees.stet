// Describes, finds and refreshes nodes in large trees of several shapes, and prints how long that
// took.
import landmark { Feature, Node, Options, Tree }
import random
import ./support/features { noisy_features, varied_features }

const size = 100_000

// A page has varied features, and a list has rows that differ only in what they contain. The others
// are made of like nodes, which is the hardest case.
type Shape = page | list | flat | binary | chain | two_chains | comb | noise

fn parent_of(shape: Shape, node: Node, edit rng: random.Rng) -> Node {
  match shape {
    :page | :noise => rng.below(node)
    :list => if node % 3 == 1 { 0 } else { (node - 1) / 3 * 3 + 1 }
    :flat => 0
    :binary => (node - 1) / 2
    :chain => node - 1
    :two_chains => if node == size / 2 + 1 { 0 } else { node - 1 }
    :comb => (node - 1) / 2 * 2
  }
}

fn features_of(shape: Shape, node: Node, edit rng: random.Rng) -> List<Feature> {
  match shape {
    :page => varied_features(node, edit rng)
    :list => match node % 3 {
      1 => [:named("tag", "li", 85)]
      2 => [:named("text", "item {node}", 60)]
      else => [:named("tag", "button", 85)]
    }
    :noise => noisy_features(edit rng)
    :flat | :binary | :chain | :two_chains | :comb => [:named("tag", "div", 85)]
  }
}

fn tree_of(shape: Shape) -> Tree {
  var tree = Tree.new(), rng = random.new(1)
  for node in 0..size {
    parent = if node == 0 { none } else { some(parent_of(shape, node, edit rng)) }
    tree.add(parent, features_of(shape, node, edit rng))
  }

  tree
}

fn main() -> u8 {
  for shape in Shape.all {
    tree = tree_of(shape)
    for (node, reach) in [(0, 100), (size / 2, 100), (size - 1, 100), (size - 1, size)] {
      started = Clock.monotonic()
      address = landmark.describe(tree, node, Options { reach })
      described = Clock.monotonic()
      outcome = landmark.find(tree, address)
      found = Clock.monotonic()
      refreshed = landmark.refresh(tree, node, address, Options { reach })
      times = "describe {(described - started).ms()} ms, find {(found - described).ms()} ms, "
        + "refresh {(Clock.monotonic() - found).ms()} ms"
      Console.print(
        "{shape.name}, node {node}, reach {reach}: {times}, clues {address.descriptions.map(each => each.clues.size)}"
      )
      _ = Stdout.flush()
      if not (outcome is :found(winner) and winner.node == node) { return 1 }
      if refreshed != address { return 1 }
    }
  }

  0
}
