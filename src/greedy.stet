// The quick way to a description: keep adding the most stable clue that rules out a rival.
import ./budget { sets_tried, tree_passes, tree_scans }
import ./clue { Clue, RatedClue, Stability }
import ./evidence { clues_about }
import ./matching { holds, nodes_fitting }
import ./tree { Node, Tree }

// A rival is another node that all of these clues are true of.
pub spec fn is_rival(tree: Tree, target: Node, clues: [RatedClue], node: Int) -> Bool {
  node != target and every rated in clues { holds(tree, node, rated.clue) }
}

pub spec fn has_rival(tree: Tree, target: Node, clues: [RatedClue]) -> Bool {
  any node in 0..tree.size() { is_rival(tree, target, clues, node) }
}

// Whether `chosen` is some clues from the pool that leave the target without a rival.
pub spec fn is_solution(tree: Tree, target: Node, pool: [RatedClue], chosen: [RatedClue]) -> Bool {
  chosen.size > 0
    and (every rated in chosen { pool.has(rated) })
    and not has_rival(tree, target, chosen)
}

pub fn find_rival(tree: Tree, target: Node, clues: [RatedClue]) -> Node? {
  claim if result is some(rival) {
    rival < tree.size() and is_rival(tree, target, clues, rival)
  } else {
    not has_rival(tree, target, clues)
  }

  rivals = nodes_fitting(tree, clues.map(rated => rated.clue)).filter(node => node != target)

  // In a long chain of like nodes, ruling out the middle one tends to rule out half of them.
  try rivals.get(rivals.size / 2)
}

// Returns clues that single out the target, if the pool has any. It prefers the earlier ones.
// It tries one set of clues for each that it adds, and gives up rather than go past `max_clues`.
pub fn solve(
  tree: Tree,
  target: Node,
  pool: [RatedClue],
  max_clues: Size? = none,
) -> List<RatedClue>? {
  claim if result is some(chosen) {
    is_solution(tree, target, pool, chosen)
  } else {
    max_clues is not none or pool.is_empty() or has_rival(tree, target, pool)
  }

  claim if result is some(chosen) and max_clues is some(limit) { chosen.size <= limit }
  claim if result is some(chosen) {
    sets_tried() == chosen.size and tree_scans() <= chosen.size + 1
  }

  claim if max_clues is some(limit) { sets_tried() <= limit and tree_scans() <= limit + 1 }

  // Adding a clue costs the same, however many there are already.
  claim tree_passes() <= if result is some(chosen) { chosen.size } else { pool.size }

  if max_clues == 0 { return none }

  var chosen = List<RatedClue>(), unused = copy pool
  while find_rival(tree, target, chosen) is some(rival) {
    decreases unused.size
    invariant every rated: RatedClue { pool.has(rated) == (chosen.has(rated) or unused.has(rated)) }
    invariant if max_clues is some(limit) { chosen.size <= limit }
    invariant sets_tried() == chosen.size and tree_scans() == chosen.size

    if chosen.size == max_clues { return none }
    chosen.push(try take_clue(edit unused, shared: clues_about(tree, rival)))
  }

  // The only node in a tree has no rivals, but may have some in the next version.
  if chosen.is_empty() { chosen.push(try take_clue(edit unused, shared: Map())) }
  chosen
}

// Removes the first clue that a rival doesn't share.
fn take_clue(edit unused: List<RatedClue>, shared: Map<Clue, Stability>) -> RatedClue? {
  unused.remove(try unused.find_where(rated => not shared.has(rated.clue)))
}
