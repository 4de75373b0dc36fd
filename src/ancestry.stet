// How the rest of a tree lies in relation to one node and its ancestors.
import ./clue { Stability }
import ./ids { IdFact }
import ./matching { group_of, is_below }
import ./tree { Node, RatedFact, Tree }

pub spec fn is_at_or_below(tree: Tree, node: Int, ancestor: Int) -> Bool {
  node == ancestor or is_below(tree, node, ancestor)
}

// Takes the path from a root down to `node`. For each node of the tree, it returns the lowest one
// on that path that it's below, or -1. Numbers rise along a path, so comparing two of them then
// says whether one node is below another.
pub fn branch_points(tree: Tree, node: Node) -> List<Int> {
  require node < tree.size()
  claim result.size == tree.size()
  claim every point in result { -1 <= point <= node }
  claim every step in 0..tree.size() {
    if is_at_or_below(tree, node, step) {
      every other, point in result { is_below(tree, other, step) == (point >= step) }
    }
  }

  is_on_path = path_flags(tree, node)
  var points = List<Int>()
  for other in 0..tree.size() {
    invariant points.size == other

    if tree.parent(other) is some(parent) {
      proof numbers_rise(tree, node, parent)
    }

    points.push(match tree.parent(other) {
      some(parent) => if is_on_path[parent] { parent } else { points[parent] }
      none => -1
    })
  }

  points
}

proof fn numbers_rise(tree: Tree, node: Node, lower: Node) {
  decreases node
  claim if is_at_or_below(tree, node, lower) {
    every step in 0..tree.size() {
      if is_at_or_below(tree, node, step) { is_below(tree, lower, step) == (lower > step) }
    }
  }

  if node < tree.size() and tree.parent(node) is some(parent) { numbers_rise(tree, parent, lower) }
}

fn path_flags(tree: Tree, node: Node) -> List<Bool> {
  require node < tree.size()
  claim result.size == tree.size()
  claim every other, flag in result { flag == is_at_or_below(tree, node, other) }

  var flags = List.filled(tree.size(), false), at = node
  loop {
    decreases at
    invariant every other, flag in flags {
      is_at_or_below(tree, node, other) == (flag or is_at_or_below(tree, at, other))
    }

    flags[at] = true
    at = tree.parent(at) else return flags
  }
}

// `stability` is the group's own rating of the fact.
pub data Group { node: Node, stability: Stability }

// Returns the node's group for each fact that an ancestor has, nearest first.
pub fn groups_of(tree: Tree, node: Node) -> Map<IdFact, Group> {
  require node < tree.size()
  claim every fact: IdFact { result.get(fact)?.node == group_of(tree, node, fact) }

  var groups = Map<IdFact, Group>(), at = node
  while tree.parent(at) is some(parent) {
    decreases at
    invariant every fact: IdFact {
      group_of(tree, node, fact) == (groups.get(fact)?.node else group_of(tree, at, fact))
    }

    add_group(edit groups, parent, tree.facts(parent))
    at = parent
  }

  groups
}

// Makes a node the group for each of its facts that has none yet.
fn add_group(edit groups: Map<IdFact, Group>, node: Node, facts: [RatedFact]) {
  claim every fact: IdFact {
    groups.get(fact)?.node
      == if (old groups).has(fact) or not facts.any(rated => rated.fact == fact) {
        (old groups).get(fact)?.node
      } else {
        node
      }
  }

  for rated in facts {
    edit group = groups.get_or_insert(rated.fact, Group { node, stability: rated.stability })
    if group.node == node { group.stability = max(group.stability, rated.stability) }
  }
}
