// Looks for a cheaper description than the greedy one.
//
// A description has to rule out every rival, so this is a weighted hitting-set problem. The search
// tries sets of clues in order of cost, and grows each by a clue that rules out one of its rivals.
// It remembers the rivals that it has met, so most sets are rejected without a pass over the tree.
import ./budget { sets_tried, tree_passes, tree_scans }
import ./checklist { Checklist }
import ./greedy { is_solution }
import ./ids { IdClue, RatedClue }
import ./matching { holds }
import ./sieve { Sieve, has_rival }
import ./tree { Node, Tree }

// A clue costs the odds against its lasting, in percent, plus 1 so that shorter is always cheaper.
pub fn cost(clues: [RatedClue]) -> Int {
  clues.sum(rated => 1 + 100 * (100 - rated.stability) / rated.stability)
}

// Whether the clue is a named feature of the target's that no other node has.
spec fn is_own_name(tree: Tree, target: Node, clue: IdClue) -> Bool {
  clue.place == :up(0) and clue.fact is :named(_) and every node in 0..tree.size() {
    if tree.has(node, clue.fact) { node == target }
  }
}

// Spends one of `tries` on each set of clues that it considers. Unless they run out, it returns the
// cheapest description in the pool, which has to be sorted with the most stable clue first.
pub fn improve(
  tree: Tree,
  target: Node,
  pool: [RatedClue],
  start: [RatedClue],
  edit tries: Size,
) -> List<RatedClue> {
  claim if is_solution(tree, target, pool, start) { is_solution(tree, target, pool, result) }
  claim sets_tried() == old tries - tries and tree_scans() <= old tries - tries

  // This follows from the count, but an importer's proof needs to be told.
  claim tries <= old tries

  // However few tries there are, it never costs more than a name that only the target has.
  claim every rated in pool {
    if is_own_name(tree, target, rated.clue) { cost(result) <= cost([rated]) }
  }

  trimmed = without_spare_clues(tree, target, start, edit tries)
  best = cheaper_than(tree, target, pool, cost(trimmed), edit tries) else trimmed

  // The tries can run out among cheaper sets before they get to such a name. Looking it up is free.
  name = cheapest_own_name(tree, target, pool) else return best
  if cost([name]) < cost(best) { [name] } else { best }
}

fn cheapest_own_name(tree: Tree, target: Node, pool: [RatedClue]) -> RatedClue? {
  claim if result is some(name) { pool.has(name) and is_own_name(tree, target, name.clue) }
  claim every rated in pool {
    if is_own_name(tree, target, rated.clue) {
      result is some(name) and cost([name]) <= cost([rated])
    }
  }

  names = pool.filter(rated => {
    rated.clue.place == :up(0)
      and rated.clue.fact is :named(_)
      and tree.holders_of(rated.clue.fact).all(node => node == target)
  })

  names.min_by(rated => cost([rated]))
}

fn without_spare_clues(
  tree: Tree,
  target: Node,
  start: [RatedClue],
  edit tries: Size,
) -> List<RatedClue> {
  claim if is_solution(tree, target, start, start) { is_solution(tree, target, start, result) }
  claim sets_tried() == old tries - tries and tree_scans() <= old tries - tries

  // Once each clue has been looked up, a try costs the same however many there are.
  claim tree_passes() <= start.size + 2 * (old tries - tries)

  if tries == 0 or start.size == 1 { return start }

  var kept = Sieve(tree)
  kept.change_to(start)
  for at in reverse 0..start.size {
    if kept.clues.size == 1 or tries == 0 { break }
    tries -= 1
    drop_if_spare(target, edit kept, at)
  }

  kept.clues
}

fn drop_if_spare(target: Node, edit kept: Sieve, at: Size) {
  require at < kept.clues.size and kept.clues.size > 1
  claim if not has_rival(kept.tree, target, old kept.clues) {
    is_solution(kept.tree, target, old kept.clues, kept.clues)
  }

  claim kept.clues.size >= (old kept.clues).size - 1
  claim tree_scans() == 1 and tree_passes() <= 2

  rated = kept.remove(at)
  if kept.find_rival(target) is not none { kept.insert(at, rated) }
}

// `ruled_out_by` has a flag for each clue in the pool, and `cheapest` is the first that's set.
type Rival { ruled_out_by: List<Bool>, cheapest: Size }

// `picks` are indexes in the pool. The last was picked to rule out the rival at `rival_at`.
type Candidate { picks: List<Size>, rival_at: Size?, cost: Int }

spec fn is_in_range(pool: [RatedClue], rivals: [Rival], candidate: Candidate) -> Bool {
  (every pick in candidate.picks { pick < pool.size })
    and if candidate.rival_at is some(at) { at < rivals.size and candidate.picks.size > 0 }
}

spec fn have_flags(pool: [RatedClue], rivals: [Rival]) -> Bool {
  every rival in rivals { rival.cheapest < rival.ruled_out_by.size == pool.size }
}

fn cheaper_than(
  tree: Tree,
  target: Node,
  pool: [RatedClue],
  limit: Int,
  edit tries: Size,
) -> List<RatedClue>? {
  claim never panics
  claim if result is some(chosen) { is_solution(tree, target, pool, chosen) }
  claim sets_tried() == old tries - tries and tree_scans() <= old tries - tries

  var queue = Heap<Candidate>(), seen = Set<List<Size>>(), rivals = List<Rival>()
  var sieve = Sieve(tree)
  checklist = Checklist(tree, pool)
  queue.push(Candidate { picks: [], rival_at: none, cost: 0 }, comes_before)
  while tries > 0 and queue.pop(comes_before) is some(candidate) and candidate.cost < limit {
    decreases tries
    invariant have_flags(pool, rivals)
    invariant every queued in queue.items() { is_in_range(pool, rivals, queued) }
    invariant sets_tried() == old tries - tries and tree_scans() <= old tries - tries

    tries -= 1

    // Alternatives are queued one at a time, so the queue grows with the budget and not the pool.
    if next_alternative(pool, rivals, candidate) is some(next) { queue.push(next, comes_before) }
    if not seen.add(candidate.picks.sorted()) { continue }

    rival_at = hardest_rival(rivals, candidate.picks) else {
      chosen = picked(pool, candidate.picks)
      sieve.change_to(chosen)
      node = sieve.find_rival(target) else return if chosen.is_empty() { none } else { chosen }
      rivals.push(try rival_of(checklist, node))
      rivals.size - 1
    }

    queue.push(extended(pool, candidate.picks, rivals[rival_at].cheapest, rival_at), comes_before)
  }

  none
}

fn comes_before(a: Candidate, b: Candidate) -> Bool {
  (a.cost, a.picks[..]) < (b.cost, b.picks[..])
}

fn picked(pool: [RatedClue], picks: [Size]) -> List<RatedClue> {
  require every at in picks { at < pool.size }

  picks.map(at => pool[at])
}

fn extended(pool: [RatedClue], earlier: [Size], pick: Size, rival_at: Size) -> Candidate {
  picks = earlier + [pick]
  Candidate { cost: cost(picked(pool, picks)), picks, rival_at }
}

// Swaps a candidate's last pick for the next clue that rules out the same rival.
fn next_alternative(pool: [RatedClue], rivals: [Rival], candidate: Candidate) -> Candidate? {
  claim if have_flags(pool, rivals)
      and is_in_range(pool, rivals, candidate)
      and result is some(next) {
    is_in_range(pool, rivals, next)
  }

  rival_at = try candidate.rival_at
  last = candidate.picks.size - 1
  after = candidate.picks[last] + 1
  skipped = try rivals[rival_at].ruled_out_by[after..].find(true)
  extended(pool, candidate.picks[..last], after + skipped, rival_at)
}

// Of the rivals that the picks leave, finds the one that costs most to rule out. Dealing with that
// one first shows soonest that a candidate is too costly.
fn hardest_rival(rivals: [Rival], picks: [Size]) -> Size? {
  claim if result is some(at) { at < rivals.size }

  var hardest: Size? = none
  for at, rival in rivals {
    if picks.any(pick => rival.ruled_out_by[pick]) { continue }
    if hardest is some(other) and rivals[other].cheapest >= rival.cheapest { continue }
    hardest = at
  }

  hardest
}

// Returns none if no clue in the pool rules out the node, so that no set of them is a solution.
fn rival_of(checklist: Checklist, node: Node) -> Rival? {
  spec pool = checklist.pool

  require node < checklist.tree.size()
  claim never panics
  claim (result is none) == every rated in pool { holds(checklist.tree, node, rated.clue) }
  claim if result is some(rival) { rival.cheapest < rival.ruled_out_by.size == pool.size }

  profile = checklist.profile(node)
  ruled_out_by = List.filled_by(checklist.pool.size, at => not profile.passes(at))
  cheapest = try ruled_out_by.find(true)
  Rival { ruled_out_by, cheapest }
}
