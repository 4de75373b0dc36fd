// Why the search gives up on a vocabulary only if it can't single out the node, and why the last
// one always can.
import ./ids { IdClue, RatedClue }
import ./matching { holds }
import ./nearby { inside_will_do, is_redundant }
import ./rules { has_twin_in, is_usable }
import ./sieve { has_rival, is_rival }
import ./tree { Node, Tree }
import ./vocabulary { Vocabulary, allows }

// A node that the whole pool can't rule out fits every clue that the vocabulary and the reach
// allow.
pub proof fn rival_is_a_twin(
  tree: Tree,
  target: Node,
  reach: Int,
  vocabulary: Vocabulary,
  pool: [RatedClue],
) {
  require every clue: IdClue {
    if is_usable(tree, target, clue, reach)
        and allows(tree, vocabulary, clue)
        and not is_redundant(tree, clue) {
      pool.any(rated => rated.clue == clue)
    }
  }

  claim if has_rival(tree, target, pool) { has_twin_in(tree, target, reach, vocabulary) }

  prove every rival in 0..tree.size() {
    every clue: IdClue {
      if is_rival(tree, target, pool, rival)
          and allows(tree, vocabulary, clue)
          and is_usable(tree, target, clue, reach) {
        holds(tree, rival, clue)
      }
    }
  } by {
    // A redundant clue isn't in the pool, but one that's true of just the same nodes is.
    inside_will_do(tree, target, target, clue)
    inside_will_do(tree, target, rival, clue)  // The rival fits that one, and so this one too.
  }
}

// There's always something to say about a node.
pub proof fn has_a_root(tree: Tree, node: Node) {
  require node < tree.size()
  decreases node
  claim holds(tree, node, IdClue { place: :up(0), fact: :root })
    or holds(tree, node, IdClue { place: :any_ancestor, fact: :root })

  if tree.parent(node) is some(parent) { has_a_root(tree, parent) }
}

pub spec fn can_tell_apart(tree: Tree, node: Node, other: Int) -> Bool {
  any clue: IdClue {
    clue.place is :up(_) and holds(tree, node, clue) and not holds(tree, other, clue)
  }
}

// With positions, some clue tells any two nodes apart.
pub proof fn nodes_differ(tree: Tree, node: Node, other: Node) {
  require node < tree.size() and other < tree.size()
  claim node == other or can_tell_apart(tree, node, other)

  if node != other {
    (levels, fact) = tree.difference(node, other)
    clue = IdClue { place: :up(levels), fact }
    prove holds(tree, node, clue) and not holds(tree, other, clue)
  }
}
