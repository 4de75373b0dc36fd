// What a clue means, and which nodes of a tree fit some clues.
import ./clue { Clue }
import ./ids { IdClue, IdFact }
import ./tree { Node, Tree }

pub spec fn fits(tree: Tree, node: Int, clues: [Clue]) -> Bool {
  every clue in clues { holds(tree, node, tree.to_id_clue(clue)) }
}

pub spec fn holds(tree: Tree, node: Int, clue: IdClue) -> Bool {
  match clue.place {
    :up(levels) => tree.above(node, levels) is some(ancestor) and tree.has(ancestor, clue.fact)
    :any_ancestor => is_inside(tree, node, clue.fact)
    :below => contains(tree, node, clue.fact)
    :in_group(name) =>
      group_of(tree, node, :named(name)) is some(group) and contains(tree, group, clue.fact)
  }
}

pub spec fn is_inside(tree: Tree, node: Int, fact: IdFact) -> Bool {
  decreases max(node, 0)
  claim if result { tree.knows(fact) }

  if not 0 <= node < tree.size() { return false }
  parent = tree.parent(node) else return false
  tree.has(parent, fact) or is_inside(tree, parent, fact)
}

pub spec fn is_below(tree: Tree, node: Int, ancestor: Int) -> Bool {
  decreases max(node, 0)
  claim if result { 0 <= ancestor < node < tree.size() }

  if not 0 <= node < tree.size() { return false }
  parent = tree.parent(node) else return false
  parent == ancestor or is_below(tree, parent, ancestor)
}

pub spec fn contains(tree: Tree, node: Int, fact: IdFact) -> Bool {
  any holder in 0..tree.size() { is_below(tree, holder, node) and tree.has(holder, fact) }
}

// The node's nearest ancestor that has the fact.
pub spec fn group_of(tree: Tree, node: Int, fact: IdFact) -> Node? {
  decreases max(node, 0)
  claim if result is some(group) { is_below(tree, node, group) and tree.has(group, fact) }
  claim (result is not none) == is_inside(tree, node, fact)

  if not 0 <= node < tree.size() { return none }
  parent = try tree.parent(node)
  if tree.has(parent, fact) { parent } else { group_of(tree, parent, fact) }
}

// Returns the nodes that fit all of the clues, in order.
pub fn nodes_fitting(tree: Tree, clues: [Clue]) -> List<Node> {
  claim every node in result { node < tree.size() }
  claim every node in 0..tree.size() { result.has(node) == fits(tree, node, clues) }

  var nodes: List<Node> = List.filled_by(tree.size(), node => node)
  for at, clue in clues {
    invariant every node in 0..tree.size() { nodes.has(node) == fits(tree, node, clues[..at]) }

    nodes = narrowed(tree, nodes, tree.to_id_clue(clue))
  }

  nodes
}

// Keeps the nodes that the clue is true of. It's inline so that its indexes are proved from what
// the caller knows of `nodes`. A `require` to say that would cost a pass over them for each clue.
inline fn narrowed(tree: Tree, nodes: [Node], clue: IdClue) -> List<Node> {
  claim every node in result { nodes.has(node) and holds(tree, node, clue) }
  claim every node in nodes {
    if holds(tree, node, clue) { result.has(node) }
  }

  match clue.place {
    :up(levels) => {
      has_fact = tree.flags(clue.fact)
      nodes.filter(node => tree.ancestor(node, levels) is some(ancestor) and has_fact[ancestor])
    }
    :any_ancestor | :below | :in_group(_) => {
      is_true = clue_flags(tree, clue)
      nodes.filter(node => is_true[node])
    }
  }
}

// Says for each node whether the clue is true of it.
pub fn clue_flags(tree: Tree, clue: IdClue) -> List<Bool> {
  claim result.size == tree.size()
  claim every node, flag in result { flag == holds(tree, node, clue) }

  match clue.place {
    :up(0) => tree.flags(clue.fact)
    :up(levels) => {
      has_fact = tree.flags(clue.fact)
      List.filled_by(tree.size(), node => {
        tree.ancestor(node, levels) is some(ancestor) and has_fact[ancestor]
      })
    }
    :any_ancestor => inside_flags(tree, clue.fact)
    :below => contains_flags(tree, clue.fact)
    :in_group(name) => group_flags(tree, :named(name), clue.fact)
  }
}

// Says for each node whether an ancestor has the fact. It takes one pass, however deep the tree is.
fn inside_flags(tree: Tree, fact: IdFact) -> List<Bool> {
  claim result.size == tree.size()
  claim every node, flag in result { flag == is_inside(tree, node, fact) }

  has_fact = tree.flags(fact)
  var flags = List<Bool>()
  for node in 0..tree.size() {
    invariant flags.size == node

    flags.push(tree.parent(node) is some(parent) and (flags[parent] or has_fact[parent]))
  }

  flags
}

// Says for each node whether one below it has the fact. Children come after their parents, so one
// pass from the end will do.
fn contains_flags(tree: Tree, fact: IdFact) -> List<Bool> {
  claim result.size == tree.size()
  claim every node, flag in result { flag == contains(tree, node, fact) }

  has_fact = tree.flags(fact)
  var flags = List.filled(tree.size(), false)
  for node in reverse 0..tree.size() {
    invariant every top, flag in flags {
      flag == any child in node..tree.size() { passes_up(tree, child, top, fact) }
    }

    proof contains_through_a_child(tree, node, fact)
    if (has_fact[node] or flags[node]) and tree.parent(node) is some(parent) {
      flags[parent] = true
    }
  }

  flags
}

spec fn passes_up(tree: Tree, child: Node, node: Int, fact: IdFact) -> Bool {
  child < tree.size()
    and tree.parent(child) == node
    and (tree.has(child, fact) or contains(tree, child, fact))
}

proof fn contains_through_a_child(tree: Tree, node: Node, fact: IdFact) {
  claim contains(tree, node, fact)
    == any child in 0..tree.size() { passes_up(tree, child, node, fact) }

  prove every holder in 0..tree.size() {
    is_below(tree, holder, node) == is_below_a_child(tree, holder, node)
  } by {
    below_through_a_child(tree, holder, node)
  }
}

spec fn is_below_a_child(tree: Tree, lower: Node, node: Node) -> Bool {
  any child in 0..tree.size() {
    tree.parent(child) == node and (lower == child or is_below(tree, lower, child))
  }
}

proof fn below_through_a_child(tree: Tree, lower: Node, node: Node) {
  require lower < tree.size()
  decreases lower
  claim is_below(tree, lower, node) == is_below_a_child(tree, lower, node)

  if tree.parent(lower) is some(parent) { below_through_a_child(tree, parent, node) }
}

// Says for each node whether it has a group with the first fact, which contains the second.
fn group_flags(tree: Tree, group_fact: IdFact, fact: IdFact) -> List<Bool> {
  claim result.size == tree.size()
  claim every node, flag in result {
    flag == (group_of(tree, node, group_fact) is some(group) and contains(tree, group, fact))
  }

  is_group = tree.flags(group_fact)
  has_below = contains_flags(tree, fact)
  var flags = List<Bool>()
  for node in 0..tree.size() {
    invariant flags.size == node

    flags.push(
      tree.parent(node) is some(parent)
        and if is_group[parent] { has_below[parent] } else { flags[parent] }
    )
  }

  flags
}
