// The quick way to a description: keep adding the most stable clue that rules out a rival.
import ./budget { sets_tried, tree_passes, tree_scans }
import ./checklist { Checklist }
import ./ids { RatedClue }
import ./sieve { Sieve, has_rival }
import ./tree { Node, Tree }

// Whether `chosen` is some clues from the pool that leave the target without a rival.
pub spec fn is_solution(tree: Tree, target: Node, pool: [RatedClue], chosen: [RatedClue]) -> Bool {
  chosen.size > 0
    and (every rated in chosen { pool.has(rated) })
    and not has_rival(tree, target, chosen)
}

// Returns clues that single out the target, if the pool has any. It prefers the earlier ones.
// It tries one set of clues for each that it adds, and gives up rather than go past `max_clues`.
pub fn solve(
  tree: Tree,
  target: Node,
  pool: [RatedClue],
  max_clues: Size? = none,
) -> List<RatedClue>? {
  claim if result is some(chosen) {
    is_solution(tree, target, pool, chosen)
  } else {
    max_clues is not none or pool.is_empty() or has_rival(tree, target, pool)
  }

  claim if result is some(chosen) and max_clues is some(limit) { chosen.size <= limit }
  claim if result is some(chosen) {
    sets_tried() == chosen.size and tree_scans() <= chosen.size + 1
  }

  claim if max_clues is some(limit) { sets_tried() <= limit and tree_scans() <= limit + 1 }

  // Adding a clue costs the same, however many there are already.
  claim tree_passes() <= if result is some(chosen) { chosen.size } else { pool.size }

  if max_clues == 0 { return none }

  checklist = Checklist(tree, pool)
  var chosen = Sieve(tree), unused: List<Size> = List.filled_by(pool.size, at => at)
  while chosen.find_rival(target) is some(rival) {
    decreases unused.size
    invariant chosen.clues.size + unused.size == pool.size
    invariant every at in unused { at < pool.size }
    invariant every rated in chosen.clues { pool.has(rated) }
    invariant every at, rated in pool { chosen.clues.has(rated) or unused.has(at) }

    invariant if max_clues is some(limit) { chosen.clues.size <= limit }
    invariant sets_tried() == chosen.clues.size and tree_scans() == chosen.clues.size
    invariant tree_passes() == chosen.clues.size

    if chosen.clues.size == max_clues { return none }
    profile = checklist.profile(rival)
    chosen.push(pool[try take_clue(edit unused, is_shared: at => profile.passes(at))])
  }

  // The only node in a tree has no rivals, but may have some in the next version.
  if chosen.clues.is_empty() {
    return [pool[try take_clue(edit unused, is_shared: _ => false)]]
  }

  chosen.clues
}

// Removes the first clue that a rival doesn't share. Clues are given by their indexes in the pool.
fn take_clue(edit unused: List<Size>, is_shared: fn(Size) -> Bool) -> Size? {
  unused.remove(try unused.find_where(at => not is_shared(at)))
}
