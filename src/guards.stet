// The names that are added to a description by depth or position, to prevent a wrong match.
import ./clue { Stability }
import ./ids { IdClue, IdPlace, RatedClue }
import ./tree { Tree }
import ./vocabulary { is_ordinary_name }

// A name that's rated any lower is likelier to lose the node than to prevent a wrong match.
const min_guard_stability: Stability = 50

// Whether each clue that the search didn't pick is at least as likely to last as to change, and
// isn't long. It repeats the limit as a bare number, so that a slip in the constant fails the
// proof.
pub spec fn has_fit_guards(tree: Tree, solution: [RatedClue], picked: [RatedClue]) -> Bool {
  every rated in solution {
    picked.has(rated) or (rated.stability >= 50 and is_ordinary_name(tree, rated.clue))
  }
}

// "Position 2" may be unique today only because no other list is that long. So a description that
// relies on the tree's shape also says what the node is and what it's inside, where it can.
pub fn with_guards(tree: Tree, picked: [RatedClue], pool: [RatedClue]) -> List<RatedClue> {
  claim result.size >= picked.size and every rated in picked { result.has(rated) }
  claim every rated in result { picked.has(rated) or pool.has(rated) }
  claim has_fit_guards(tree, result, picked)

  var clues = copy picked
  if picked.all(rated => rated.clue.fact is :named(_)) { return clues }
  for place in [IdPlace.up(0), IdPlace.any_ancestor] {
    guard = pool.first_where(rated => can_guard(tree, rated.clue, place)) else continue
    if guard.stability < min_guard_stability { continue }
    if not picked.any(
      rated => can_guard(tree, rated.clue, place) and rated.stability == guard.stability
    ) {
      clues.push(guard)
    }
  }

  clues
}

fn can_guard(tree: Tree, clue: IdClue, place: IdPlace) -> Bool {
  clue.place == place and is_ordinary_name(tree, clue)
}
