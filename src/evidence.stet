// Everything that can be said about a node, and how likely each clue is to stay true.
import ./clue { Stability }
import ./ids { IdClue, IdPlace }
import ./matching { holds, is_inside }
import ./tree { Node, RatedFact, Tree }

// Returns every true clue about the node itself or its ancestors, nearest first, with its
// stability.
pub fn clues_about(tree: Tree, node: Node) -> Map<IdClue, Stability> {
  require node < tree.size()
  claim every clue: IdClue {
    result.has(clue) == (clue.place is :up(_) | :any_ancestor and holds(tree, node, clue))
  }

  var clues = clues_by_level(tree, node), at = node
  while tree.parent(at) is some(parent) {
    decreases at
    invariant every clue: IdClue {
      (clue.place is :up(_) | :any_ancestor and holds(tree, node, clue))
        == (clues.has(clue) or (clue.place is :any_ancestor and is_inside(tree, at, clue.fact)))
    }

    add_clues(edit clues, :any_ancestor, tree.facts(parent))
    at = parent
  }

  clues
}

// Returns the clues that say how many levels up to look.
fn clues_by_level(tree: Tree, node: Node) -> Map<IdClue, Stability> {
  require node < tree.size()
  claim every clue: IdClue {
    result.has(clue) == (clue.place is :up(_) and holds(tree, node, clue))
  }

  var clues = Map<IdClue, Stability>(), at = node, level: Size = 0
  loop {
    decreases at
    invariant every levels: Int {
      if levels >= level { tree.above(node, levels) == tree.above(at, levels - level) }
    }

    invariant every clue: IdClue {
      clues.has(clue) == (clue.place is :up(levels) and levels < level and holds(tree, node, clue))
    }

    add_clues(edit clues, :up(level), tree.facts(at))
    at = tree.parent(at) else return clues
    level += 1
  }
}

fn add_clues(edit clues: Map<IdClue, Stability>, place: IdPlace, facts: [RatedFact]) {
  require place is :up(_) | :any_ancestor
  claim every clue: IdClue {
    clues.has(clue)
      == ((old clues).has(clue)
        or (clue.place == place and facts.any(rated => rated.fact == clue.fact)))
  }

  for rated in facts {
    // A clue that's true for several reasons lasts as long as the best of them.
    stability = stability_at(place, rated.stability)
    edit best = clues.get_or_insert(IdClue { place, fact: rated.fact }, stability)
    best = max(best, stability)
  }
}

// A clue about another node also breaks if either of them moves away. One that counts levels breaks
// whenever a wrapper comes or goes in between, which is likelier the further up it looks.
pub fn stability_at(place: IdPlace, stability: Stability) -> Stability {
  // It's 1/(levels + 1) or 9/10 of the feature's, rounded up.
  claim match place {
    :up(levels) => (result - 1) * (levels + 1) < stability <= result * (levels + 1)
    :any_ancestor | :below | :in_group(_) => (result - 1) * 10 < stability * 9 <= result * 10
  }

  match place {
    :up(levels) => stability.ceil_div(levels + 1)
    :any_ancestor | :below | :in_group(_) => (stability * 9).ceil_div(10)
  }
}
