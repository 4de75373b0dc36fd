// The clues that the search may choose from, and those that are left once it has used some.
import ./evidence { clues_about }
import ./ids { IdClue, IdFact, IdPlace, RatedClue }
import ./nearby { Reach, clues_nearby, is_redundant }
import ./rules { is_usable }
import ./tree { Node, Tree }
import ./vocabulary { Vocabulary, allows }

// Returns the clues that the search may choose from, most stable first. Of those that are equally
// stable, the ones that look up the tree come first, since they're simpler.
pub fn pool_of(tree: Tree, target: Node, reach: Reach, vocabulary: Vocabulary) -> List<RatedClue> {
  require target < tree.size()
  claim every rated in result {
    is_usable(tree, target, rated.clue, reach) and allows(tree, vocabulary, rated.clue)
  }

  claim every clue: IdClue {
    if is_usable(tree, target, clue, reach)
        and allows(tree, vocabulary, clue)
        and not is_redundant(tree, clue) {
      result.any(rated => rated.clue == clue)
    }
  }

  var pool = List<RatedClue>()
  upward = clues_about(tree, target)
  for clue, stability in upward {
    invariant every other: IdClue {
      pool.any(rated => rated.clue == other) == (upward.has(other) and not _rest.has(other))
    }

    pool.push(RatedClue { clue, stability })
  }

  pool.append(clues_nearby(tree, target, reach))
  pool.retain(rated => allows(tree, vocabulary, rated.clue))
  pool.sort_by_int(rated => -rated.stability)
  pool
}

// Drops the clues about a fact that's been used, wherever they look for it. A feature that's
// renamed throughout the tree then breaks only one description.
pub fn independent_of(used: [RatedClue], take pool: List<RatedClue>) -> List<RatedClue> {
  claim every rated in result {
    (old pool).has(rated) and every other in used { not share_a_fact(other.clue, rated.clue) }
  }

  pool.retain(rated => used.all(other => not share_a_fact(other.clue, rated.clue)))
  pool
}

pub fn share_a_fact(one: IdClue, other: IdClue) -> Bool {
  one.fact == other.fact
    or is_group_by(one.place, other.fact)
    or is_group_by(other.place, one.fact)
    or (one.place is :in_group(_) and one.place == other.place)
}

fn is_group_by(place: IdPlace, fact: IdFact) -> Bool {
  place is :in_group(name) and fact == :named(name)
}
