// Works out a node's address. It finds a first solution in the smallest vocabulary that has one,
// and then spends the budget on making that cheaper and on finding more.
import ./address { Address }
import ./budget { sets_tried, tree_scans }
import ./cheapest
import ./greedy { is_solution }
import ./guards { has_fit_guards, with_guards }
import ./ids { IdClue, RatedClue }
import ./matching { holds }
import ./nearby { Reach, is_in_reach }
import ./options { Options }
import ./pool { independent_of, pool_of, share_a_fact }
import ./rules {
  are_in_reach, are_independent, are_ordinary_names, has_twin, lacks_ordinary_names, singles_out,
  uses_position,
}
import ./search_lemmas { can_tell_apart, has_a_root, nodes_differ, rival_is_a_twin }
import ./spelling { description_of }
import ./tree { Node, Tree }
import ./vocabulary { Vocabulary, is_ordinary_name }

pub fn describe(tree: Tree, target: Node, options: Options = Options {}) -> Address {
  require target < tree.size()
  claim every each in result.descriptions { singles_out(tree, target, each.clues) }
  claim every each in result.descriptions {
    if uses_position(each.clues) { has_twin(tree, target, options.reach) }
  }

  claim every each in result.descriptions { are_in_reach(tree, target, each.clues, options.reach) }
  claim every each in result.descriptions {
    are_ordinary_names(each.clues) or lacks_ordinary_names(tree, target, options.reach)
  }

  claim are_independent(result.descriptions)
  claim result.descriptions.size <= min(options.max_descriptions, options.budget + 1)

  solutions = solutions_from(first_solution(tree, target, options.reach), options)
  Address { descriptions: solutions.map(solution => description_of(tree, solution)) }
}

// The clues of one description, before they're spelled out.
type Solution = List<RatedClue>

// The clues that may be used for a target, and some of them that single it out.
type Start { tree: read Tree, target: Node, pool: List<RatedClue>, solution: Solution }
  claim is_solution(@tree, @target, @pool, @solution)
  claim every rated in @pool { holds(@tree, @target, rated.clue) }

spec fn has_position(pool: [RatedClue]) -> Bool {
  any rated in pool { rated.clue.fact is :position(_) }
}

// Finds the smallest vocabulary that can single out the target, and one way that it does.
fn first_solution(tree: Tree, target: Node, reach: Reach) -> Start {
  require target < tree.size()
  claim identical(result.tree, tree) and result.target == target
  claim greedy.solve.calls.size <= 4
  claim if has_position(result.pool) { has_twin(tree, target, reach) }
  claim every rated in result.pool { is_in_reach(tree, target, rated.clue, reach) }
  claim every rated in result.pool {
    is_ordinary_name(tree, rated.clue) or lacks_ordinary_names(tree, target, reach)
  }

  solve_with(tree, target, reach, :ordinary_names)
    else solve_with(tree, target, reach, :names)
    else solve_with(tree, target, reach, :depth)
    else solve_with(tree, target, reach, :positions)
    else panic("no two nodes have the same path of positions from a root")
}

fn solve_with(tree: Tree, target: Node, reach: Reach, vocabulary: Vocabulary) -> Start? {
  require target < tree.size()
  claim if vocabulary is :ordinary_names and result is none {
    lacks_ordinary_names(tree, target, reach)
  }

  claim if vocabulary is :depth and result is none { has_twin(tree, target, reach) }
  claim if vocabulary is :positions { result is not none }

  // This would be the same search as the one by ordinary names, which has failed.
  if vocabulary is :names and not tree.has_long_names() { return none }

  pool = pool_of(tree, target, reach, vocabulary)
  proof has_a_root(tree, target)
  prove every other in 0..tree.size() {
    other == target or can_tell_apart(tree, target, other)
  } by {
    nodes_differ(tree, target, other)
  }

  proof rival_is_a_twin(tree, target, reach, vocabulary, pool)
  solution = try greedy.solve(tree, target, pool)
  Start { tree, target, pool, solution }
}

// Whether none of the solutions relies on a fact that the clue does.
spec fn is_unused(solutions: [Solution], clue: IdClue) -> Bool {
  every solution in solutions {
    every rated in solution { not share_a_fact(rated.clue, clue) }
  }
}

// Makes the first solution cheaper and looks for more, which is the work that the budget pays for.
fn solutions_from(take start: Start, options: Options) -> List<Solution> {
  claim every each in result { is_solution(start.tree, start.target, start.pool, each) }
  claim every at, each in result {
    every rated in each { is_unused(result[..at], rated.clue) }
  }

  claim 1 <= result.size <= options.max_descriptions
  claim result.size <= options.budget + 1
  claim sets_tried() <= options.budget
  claim tree_scans() <= options.budget + result.size

  // Every description is given half of what's really left, rounded up, to get cheaper with.
  claim cheapest.improve.calls.size == result.size
  claim before cheapest.improve(tries: share) {
    share == (options.budget - sets_tried()).ceil_div(2)
  }

  claim every at, each in result {
    cheapest.improve.calls[at].result is some(picked) and has_fit_guards(start.tree, each, picked)
  }

  tree = start.tree
  target = start.target
  var pool = start.pool, solution = start.solution
  var tries = options.budget, solutions = List<Solution>()
  loop {
    decreases tries

    // There's room for another description, and every one after the first has cost a try.
    invariant solutions.size < options.max_descriptions and solutions.size + tries <= options.budget

    // The next solution can stand in for the first.
    invariant is_solution(tree, target, pool, solution)
    invariant sets_tried() + tries == options.budget
    invariant cheapest.improve.calls.size == solutions.size
    invariant tree_scans() + tries <= options.budget + solutions.size
    invariant every each in solutions { is_solution(tree, target, old start.pool, each) }
    invariant every rated in pool {
      (old start.pool).has(rated) and is_unused(solutions, rated.clue)
    }

    invariant every at, each in solutions {
      cheapest.improve.calls[at].result is some(picked) and has_fit_guards(tree, each, picked)
    }

    // Half of the tries are held back, so that one hard description can't starve the rest.
    held_back = tries / 2
    var share: Size = tries - held_back
    picked = cheapest.improve(tree, target, pool, solution, edit share)
    prove held_back + share <= tries  // Making it cheaper never gains a try.
    tries = held_back + share

    guarded = with_guards(tree, picked, pool)
    solutions.push(guarded)

    // The loop can end at two places from here on, and the count is the same at both.
    prove solutions.size <= options.max_descriptions and solutions.size <= options.budget + 1
    if solutions.size == options.max_descriptions { break }

    pool = independent_of(guarded, pool)
    solution = greedy.solve(tree, target, pool, max_clues: tries) else break
    prove 0 < solution.size <= tries  // And another description costs at least one.
    tries -= solution.size
  }

  solutions
}
