// Turns the clues that the search chose into a description that a user can save.
import ./address { Description }
import ./ids { RatedClue }
import ./tree { Tree }

// A description is as stable as its least stable clue, and that's what its vote weighs.
pub fn description_of(tree: Tree, solution: [RatedClue]) -> Description {
  require solution.size > 0
  claim every rated in solution {
    any clue in result.clues { tree.to_id_clue(clue) == rated.clue }
  }

  claim every clue in result.clues {
    any rated in solution { tree.to_id_clue(clue) == rated.clue }
  }

  claim every rated in solution { result.weight <= rated.stability }
  claim any rated in solution { result.weight == rated.stability }

  var weight = solution[0].stability
  for rated in solution { weight = min(weight, rated.stability) }

  // The node's own clues come first, which is how a person would say it.
  clues = solution.map(rated => tree.spell(rated.clue)).sorted_by(clue => clue.place != :up(0))
  Description { clues, weight }
}
