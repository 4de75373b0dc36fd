// What a clue means, and which nodes of a tree fit some clues.
import ./clue { Clue, Fact }
import ./tree { Node, Tree }

pub spec fn fits(tree: Tree, node: Int, clues: [Clue]) -> Bool {
  every clue in clues { holds(tree, node, clue) }
}

pub spec fn holds(tree: Tree, node: Int, clue: Clue) -> Bool {
  match clue.place {
    :up(levels) => tree.above(node, levels) is some(ancestor) and tree.has(ancestor, clue.fact)
    :any_ancestor => is_inside(tree, node, clue.fact)
  }
}

pub spec fn is_inside(tree: Tree, node: Int, fact: Fact) -> Bool {
  decreases max(node, 0)

  if not 0 <= node < tree.size() { return false }
  parent = tree.parent(node) else return false
  tree.has(parent, fact) or is_inside(tree, parent, fact)
}

// Returns the nodes that fit all of the clues, in order.
pub fn nodes_fitting(tree: Tree, clues: [Clue]) -> List<Node> {
  claim every node in result { node < tree.size() }
  claim every node in 0..tree.size() { result.has(node) == fits(tree, node, clues) }

  var nodes: List<Node> = List.filled_by(tree.size(), node => node)
  for at, clue in clues {
    invariant every node in 0..tree.size() { nodes.has(node) == fits(tree, node, clues[..at]) }

    nodes = narrowed(tree, nodes, clue)
  }

  nodes
}

fn narrowed(tree: Tree, nodes: [Node], clue: Clue) -> List<Node> {
  claim every node in result { nodes.has(node) and holds(tree, node, clue) }
  claim every node in nodes {
    if holds(tree, node, clue) { result.has(node) }
  }

  match clue.place {
    :up(levels) => {
      has_fact = tree.flags(clue.fact)
      nodes.filter(node => tree.ancestor(node, levels) is some(ancestor) and has_fact[ancestor])
    }
    :any_ancestor => {
      inside = inside_flags(tree, clue.fact)
      nodes.filter(node => inside[node])
    }
  }
}

// Says for each node whether the clue is true of it.
pub fn clue_flags(tree: Tree, clue: Clue) -> List<Bool> {
  claim result.size == tree.size()
  claim every node, flag in result { flag == holds(tree, node, clue) }

  match clue.place {
    :up(0) => tree.flags(clue.fact)
    :up(levels) => {
      has_fact = tree.flags(clue.fact)
      List.filled_by(tree.size(), node => {
        tree.ancestor(node, levels) is some(ancestor) and has_fact[ancestor]
      })
    }
    :any_ancestor => inside_flags(tree, clue.fact)
  }
}

// Says for each node whether an ancestor has the fact. It takes one pass, however deep the tree is.
fn inside_flags(tree: Tree, fact: Fact) -> List<Bool> {
  claim result.size == tree.size()
  claim every node, flag in result { flag == is_inside(tree, node, fact) }

  has_fact = tree.flags(fact)
  var flags = List<Bool>()
  for node in 0..tree.size() {
    invariant flags.size == node

    flags.push(tree.parent(node) is some(parent) and (flags[parent] or has_fact[parent]))
  }

  flags
}
