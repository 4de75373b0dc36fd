// Random trees and options for the model's tests, and the ways in which those trees change.
import landmark { Feature, Options, Stability, Tree }
import random
import ./model { Plain, ancestors }

// One of the names is just too long, and one is as long as it may be.
fn random_name(edit rng: random.Rng) -> Text {
  number = rng.below(6)
  "{number}".repeat([1, 1, 1, 1, 1_000, 1_001][number])
}

// There are few names, so that nodes are often alike, and few ratings, so that votes often tie. Now
// and then a node has enough features to put its groups out of a short reach.
pub fn random_nodes(edit rng: random.Rng, count: Size) -> List<Plain> {
  ratings: List<Stability> = [1, 40, 80, 80, 90, 100]
  var nodes = List<Plain>()
  for node in 0..count {
    var names = List<(Text, Stability)>()
    for _ in 0..rng.below(if rng.below(10) == 0 { 40 } else { 5 }) {
      names.push((random_name(edit rng), ratings[rng.below(ratings.size)]))
    }

    parent = Size.of(rng.below(node + 1) - 1)
    nodes.push(Plain { parent, names, position_rating: ratings[rng.below(ratings.size)] })
  }

  nodes
}

// Gives each node up to two names that no other has, and may list one of them twice.
pub fn with_own_names(take nodes: List<Plain>, edit rng: random.Rng) -> List<Plain> {
  for node, edit plain in nodes {
    for _ in 0..rng.below(3) {
      plain.names.push(("{node}.{rng.below(2)}", 30 + rng.below(71)))
    }
  }

  nodes
}

// Adds the nodes in a random order, each after its parent. It also returns where each one went.
pub fn reordered(nodes: [Plain], edit rng: random.Rng) -> (List<Plain>, List<Size>) {
  var order: List<Size> = List.filled_by(nodes.size, node => node)
  rng.shuffle(edit order)
  order.sort_by(node => ancestors(nodes, node).size)

  var moved: List<Size> = List.filled(nodes.size, 0)
  for at, node in order { moved[node] = at }
  later =
    order.map(node => Plain { ..nodes[node], parent: nodes[node].parent.map(at => moved[at]) })
  (later, moved)
}

// Gives a few nodes other names and ratings, moves a few, and may add some.
pub fn edited(nodes: [Plain], edit rng: random.Rng) -> List<Plain> {
  var later = random_nodes(edit rng, nodes.size + rng.below(3))
  for node, plain in nodes {
    match rng.below(10) {
      0 => later[node].parent = plain.parent
      1 => later[node].names = plain.names
      else => later[node] = plain
    }
  }

  later
}

pub fn random_reach(edit rng: random.Rng) -> Int { [0, 1, 2, 3, 5, 8, 100, 100][rng.below(8)] }

pub fn random_options(edit rng: random.Rng) -> Options {
  budget = [0, 5, 50][rng.below(3)]
  Options { max_descriptions: 1 + rng.below(3), budget, reach: random_reach(edit rng) }
}

// The package's tree of the same nodes.
pub fn tree_of(nodes: [Plain]) -> Tree {
  var tree = Tree.new()
  for node in nodes {
    named = node.names.map(((name, rating)) => Feature.named("is", name, rating))
    tree.add(node.parent, named + [Feature.position(node.position_rating)])
  }

  tree
}
