// Works out a node's address.
import ./address { Address, Description }
import ./budget { sets_tried, tree_scans }
import ./cheapest
import ./clue { Stability }
import ./evidence { clues_about }
import ./greedy { is_solution }
import ./ids { IdClue, IdFact, IdPlace, RatedClue }
import ./matching { holds }
import ./nearby { Reach, clues_nearby, inside_will_do, is_in_reach, is_redundant }
import ./options { Options }
import ./rules {
  are_in_reach, are_independent, are_ordinary_names, has_twin, has_twin_in, is_usable,
  lacks_ordinary_names, singles_out, uses_position,
}
import ./sieve { has_rival, is_rival }
import ./tree { Node, Tree }
import ./vocabulary { Vocabulary, allows, is_ordinary_name }

spec fn has_position(pool: [RatedClue]) -> Bool {
  any rated in pool { rated.clue.fact is :position(_) }
}

// The clues of one description, before they're spelled out.
type Solution = List<RatedClue>

// Whether none of the solutions relies on a fact that the clue does.
spec fn is_unused(solutions: [Solution], clue: IdClue) -> Bool {
  every solution in solutions {
    every rated in solution { not share_a_fact(rated.clue, clue) }
  }
}

// Whether each clue that the search didn't pick is at least as likely to last as to change, and
// isn't long.
spec fn has_fit_guards(tree: Tree, solution: [RatedClue], picked: [RatedClue]) -> Bool {
  every rated in solution {
    picked.has(rated) or (rated.stability >= 50 and is_ordinary_name(tree, rated.clue))
  }
}

pub fn describe(tree: Tree, target: Node, options: Options = Options {}) -> Address {
  require target < tree.size()
  claim every each in result.descriptions { singles_out(tree, target, each.clues) }
  claim every each in result.descriptions {
    if uses_position(each.clues) { has_twin(tree, target, options.reach) }
  }

  claim every each in result.descriptions { are_in_reach(tree, target, each.clues, options.reach) }
  claim every each in result.descriptions {
    are_ordinary_names(each.clues) or lacks_ordinary_names(tree, target, options.reach)
  }

  claim are_independent(result.descriptions)
  claim result.descriptions.size <= min(options.max_descriptions, options.budget + 1)

  solutions = solutions_from(first_solution(tree, target, options.reach), options)
  Address { descriptions: solutions.map(solution => description_of(tree, solution)) }
}

// Makes the first solution cheaper and looks for more, which is the work that the budget pays for.
fn solutions_from(take start: Start, options: Options) -> List<Solution> {
  claim every each in result { is_solution(start.tree, start.target, start.pool, each) }
  claim every at, each in result {
    every rated in each { is_unused(result[..at], rated.clue) }
  }

  claim 1 <= result.size <= options.max_descriptions
  claim result.size <= options.budget + 1
  claim sets_tried() <= options.budget
  claim tree_scans() <= options.budget + result.size

  // Every description is given half of what's really left, rounded up, to get cheaper with.
  claim cheapest.improve.calls.size == result.size
  claim before cheapest.improve(tries: share) {
    share == (options.budget - sets_tried()).ceil_div(2)
  }

  claim every at, each in result {
    cheapest.improve.calls[at].result is some(picked) and has_fit_guards(start.tree, each, picked)
  }

  tree = start.tree
  target = start.target
  var pool = start.pool, solution = start.chosen
  var tries = options.budget, solutions = List<Solution>()
  loop {
    decreases tries

    // There's room for another description, and every one after the first has cost a try.
    invariant solutions.size < options.max_descriptions and solutions.size + tries <= options.budget

    // The next solution can stand in for the first.
    invariant is_solution(tree, target, pool, solution)
    invariant sets_tried() + tries == options.budget
    invariant cheapest.improve.calls.size == solutions.size
    invariant tree_scans() + tries <= options.budget + solutions.size
    invariant every each in solutions { is_solution(tree, target, old start.pool, each) }
    invariant every rated in pool {
      (old start.pool).has(rated) and is_unused(solutions, rated.clue)
    }

    invariant every at, each in solutions {
      cheapest.improve.calls[at].result is some(picked) and has_fit_guards(tree, each, picked)
    }

    // Half of the tries are held back, so that one hard description can't starve the rest.
    held_back = tries / 2
    var share: Size = tries - held_back
    picked = cheapest.improve(tree, target, pool, solution, edit share)
    prove held_back + share <= tries  // Making it cheaper never gains a try.
    tries = held_back + share

    guarded = with_guards(tree, picked, pool)
    solutions.push(guarded)

    // The loop can end at two places from here on, and the count is the same at both.
    prove solutions.size <= options.max_descriptions and solutions.size <= options.budget + 1
    if solutions.size == options.max_descriptions { break }

    pool = independent_of(guarded, pool)
    solution = greedy.solve(tree, target, pool, max_clues: tries) else break
    prove 0 < solution.size <= tries  // And another description costs at least one.
    tries -= solution.size
  }

  solutions
}

// A name that's rated any lower is likelier to lose the node than to prevent a wrong match.
const min_guard_stability: Stability = 50

// "Position 2" may be unique today only because no other list is that long. So a description that
// relies on the tree's shape also says what the node is and what it's inside, where it can.
fn with_guards(tree: Tree, picked: [RatedClue], pool: [RatedClue]) -> List<RatedClue> {
  claim result.size >= picked.size and every rated in picked { result.has(rated) }
  claim every rated in result { picked.has(rated) or pool.has(rated) }
  claim has_fit_guards(tree, result, picked)

  var clues = copy picked
  if picked.all(rated => rated.clue.fact is :named(_)) { return clues }
  for place in [IdPlace.up(0), IdPlace.any_ancestor] {
    guard = pool.first_where(rated => can_guard(tree, rated.clue, place)) else continue
    if guard.stability < min_guard_stability { continue }
    if not picked.any(
      rated => can_guard(tree, rated.clue, place) and rated.stability == guard.stability
    ) {
      clues.push(guard)
    }
  }

  clues
}

fn can_guard(tree: Tree, clue: IdClue, place: IdPlace) -> Bool {
  clue.place == place and is_ordinary_name(tree, clue)
}

// Drops the clues about a fact that's been used, wherever they look for it. A feature that's
// renamed throughout the tree then breaks only one description.
fn independent_of(used: [RatedClue], take pool: List<RatedClue>) -> List<RatedClue> {
  claim every rated in result {
    (old pool).has(rated) and every other in used { not share_a_fact(other.clue, rated.clue) }
  }

  pool.retain(rated => used.all(other => not share_a_fact(other.clue, rated.clue)))
  pool
}

fn share_a_fact(one: IdClue, other: IdClue) -> Bool {
  one.fact == other.fact
    or is_group_by(one.place, other.fact)
    or is_group_by(other.place, one.fact)
    or (one.place is :in_group(_) and one.place == other.place)
}

fn is_group_by(place: IdPlace, fact: IdFact) -> Bool {
  place is :in_group(name) and fact == :named(name)
}

// The clues that may be used for a target, and some of them that single it out.
type Start { tree: read Tree, target: Node, pool: List<RatedClue>, chosen: List<RatedClue> }
  claim is_solution(@tree, @target, @pool, @chosen)
  claim every rated in @pool { holds(@tree, @target, rated.clue) }

// Finds the smallest vocabulary that can single out the target, and one way that it does.
fn first_solution(tree: Tree, target: Node, reach: Reach) -> Start {
  require target < tree.size()
  claim identical(result.tree, tree) and result.target == target
  claim greedy.solve.calls.size <= 4
  claim if has_position(result.pool) { has_twin(tree, target, reach) }
  claim every rated in result.pool { is_in_reach(tree, target, rated.clue, reach) }
  claim every rated in result.pool {
    is_ordinary_name(tree, rated.clue) or lacks_ordinary_names(tree, target, reach)
  }

  solve_with(tree, target, reach, :ordinary_names)
    else solve_with(tree, target, reach, :names)
    else solve_with(tree, target, reach, :depth)
    else solve_with(tree, target, reach, :positions)
    else panic("no two nodes have the same path of positions from a root")
}

fn solve_with(tree: Tree, target: Node, reach: Reach, vocabulary: Vocabulary) -> Start? {
  require target < tree.size()
  claim if vocabulary is :ordinary_names and result is none {
    lacks_ordinary_names(tree, target, reach)
  }

  claim if vocabulary is :depth and result is none { has_twin(tree, target, reach) }
  claim if vocabulary is :positions { result is not none }

  // This would be the same search as the one by ordinary names, which has failed.
  if vocabulary is :names and not tree.has_long_names() { return none }

  pool = pool_of(tree, target, reach, vocabulary)
  proof has_a_root(tree, target)
  prove every other in 0..tree.size() {
    other == target or can_tell_apart(tree, target, other)
  } by {
    nodes_differ(tree, target, other)
  }

  proof rival_is_a_twin(tree, target, reach, vocabulary, pool)
  chosen = try greedy.solve(tree, target, pool)
  Start { tree, target, pool, chosen }
}

// Returns the clues that the search may choose from, most stable first. Of those that are equally
// stable, the ones that look up the tree come first, since they're simpler.
fn pool_of(tree: Tree, target: Node, reach: Reach, vocabulary: Vocabulary) -> List<RatedClue> {
  require target < tree.size()
  claim every rated in result {
    is_usable(tree, target, rated.clue, reach) and allows(tree, vocabulary, rated.clue)
  }

  claim every clue: IdClue {
    if is_usable(tree, target, clue, reach)
        and allows(tree, vocabulary, clue)
        and not is_redundant(tree, clue) {
      result.any(rated => rated.clue == clue)
    }
  }

  var pool = List<RatedClue>()
  upward = clues_about(tree, target)
  for clue, stability in upward {
    invariant every other: IdClue {
      pool.any(rated => rated.clue == other) == (upward.has(other) and not _rest.has(other))
    }

    pool.push(RatedClue { clue, stability })
  }

  pool.append(clues_nearby(tree, target, reach))
  pool.retain(rated => allows(tree, vocabulary, rated.clue))
  pool.sort_by_int(rated => -rated.stability)
  pool
}

// A description is as stable as its least stable clue, and that's what its vote weighs.
fn description_of(tree: Tree, solution: [RatedClue]) -> Description {
  require solution.size > 0
  claim every rated in solution {
    any clue in result.clues { tree.to_id_clue(clue) == rated.clue }
  }

  claim every clue in result.clues {
    any rated in solution { tree.to_id_clue(clue) == rated.clue }
  }

  claim every rated in solution { result.weight <= rated.stability }
  claim any rated in solution { result.weight == rated.stability }

  var weight = solution[0].stability
  for rated in solution { weight = min(weight, rated.stability) }

  // The node's own clues come first, which is how a person would say it.
  clues = solution.map(rated => tree.spell(rated.clue)).sorted_by(clue => clue.place != :up(0))
  Description { clues, weight }
}

proof fn rival_is_a_twin(
  tree: Tree,
  target: Node,
  reach: Int,
  vocabulary: Vocabulary,
  pool: [RatedClue],
) {
  require every clue: IdClue {
    if is_usable(tree, target, clue, reach)
        and allows(tree, vocabulary, clue)
        and not is_redundant(tree, clue) {
      pool.any(rated => rated.clue == clue)
    }
  }

  claim if has_rival(tree, target, pool) { has_twin_in(tree, target, reach, vocabulary) }

  prove every rival in 0..tree.size() {
    every clue: IdClue {
      if is_rival(tree, target, pool, rival)
          and allows(tree, vocabulary, clue)
          and is_usable(tree, target, clue, reach) {
        holds(tree, rival, clue)
      }
    }
  } by {
    // A redundant clue isn't in the pool, but one that's true of just the same nodes is.
    inside_will_do(tree, target, target, clue)
    inside_will_do(tree, target, rival, clue)  // The rival fits that one, and so this one too.
  }
}

proof fn has_a_root(tree: Tree, node: Node) {
  require node < tree.size()
  decreases node
  claim holds(tree, node, IdClue { place: :up(0), fact: :root })
    or holds(tree, node, IdClue { place: :any_ancestor, fact: :root })

  if tree.parent(node) is some(parent) { has_a_root(tree, parent) }
}

spec fn can_tell_apart(tree: Tree, node: Node, other: Int) -> Bool {
  any clue: IdClue {
    clue.place is :up(_) and holds(tree, node, clue) and not holds(tree, other, clue)
  }
}

proof fn nodes_differ(tree: Tree, node: Node, other: Node) {
  require node < tree.size() and other < tree.size()
  claim node == other or can_tell_apart(tree, node, other)

  if node != other {
    (levels, fact) = tree.difference(node, other)
    clue = IdClue { place: :up(levels), fact }
    prove holds(tree, node, clue) and not holds(tree, other, clue)
  }
}
