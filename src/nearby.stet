// What can be said about a node from what it contains, and from what its groups contain.
import ./ancestry { branch_points, groups_of, is_at_or_below }
import ./clue { Stability }
import ./evidence { stability_at }
import ./ids { IdClue, IdFact, IdPlace, RatedClue }
import ./matching { contains, group_of, holds, is_below }
import ./tree { Node, Tree }

// The most nodes that may be below a node or a group, if a clue is to say what it contains.
pub type Reach = Int where it >= 0

pub spec fn count_below(tree: Tree, node: Int) -> Int {
  range_list(0, tree.size()).count(other => is_below(tree, other, node))
}

// There's a group clue for each pair of a group's feature and one below it. So a group and the
// nodes below it may only have this many named features for each node that the reach allows there.
const names_per_node = 8

pub spec fn names_within(tree: Tree, node: Int) -> Int {
  range_list(0, tree.size())
    .sum(other => if is_at_or_below(tree, other, node) { tree.name_count(other) } else { 0 })
}

// This repeats the limit as a bare number, so that a slip in the constant fails the proof.
spec fn is_crowded(tree: Tree, group: Int, reach: Int) -> Bool {
  names_within(tree, group) > 8 * (reach + 1)
}

// Whether a description of the node may use the clue.
pub spec fn is_in_reach(tree: Tree, node: Int, clue: IdClue, reach: Int) -> Bool {
  match clue.place {
    :up(_) | :any_ancestor => true
    :below => count_below(tree, node) <= reach
    :in_group(name) => group_of(tree, node, :named(name)) is some(group)
      and count_below(tree, group) <= reach
      and not is_crowded(tree, group, reach)
  }
}

// If only one node has the group's feature, `inside` that feature says as much, and costs no more.
pub spec fn is_redundant(tree: Tree, clue: IdClue) -> Bool {
  clue.place is :in_group(name) and tree.holders_of(:named(name)).size == 1
}

// The named features that are below a node, each with its best rating.
type Contents = Map<IdFact, Stability>

spec fn are_contents_of(features: Contents, tree: Tree, node: Int) -> Bool {
  every fact: IdFact {
    features.has(fact) == (fact is :named(_) and contains(tree, node, fact))
  }
}

spec fn is_nearby(tree: Tree, node: Int, clue: IdClue, reach: Int) -> Bool {
  clue.place is :below | :in_group(_)
    and holds(tree, node, clue)
    and is_in_reach(tree, node, clue, reach)
    and not is_redundant(tree, clue)
}

// Returns every true clue that looks down the tree, is in reach and isn't redundant, from the
// nearest place first.
pub fn clues_nearby(tree: Tree, node: Node, reach: Reach) -> List<RatedClue> {
  require node < tree.size()
  claim every clue: IdClue {
    result.any(rated => rated.clue == clue) == is_nearby(tree, node, clue, reach)
  }

  var clues = List<RatedClue>()
  proof groups_are_not_empty(tree)
  if reach == 0 { return clues }

  points = branch_points(tree, node)
  highest = highest_in_reach(points, reach)
  prove every step in 0..tree.size() {
    if is_at_or_below(tree, node, step) { (step >= highest) == (count_below(tree, step) <= reach) }
  } by {
    counts_agree(tree, points, step)
  }

  if node < highest { return clues }

  add_clues(edit clues, :below, features_below(tree, points, node), group_rating: none)

  // One ancestor is often the group for several features in a row, so its contents are kept.
  var last_group: Node? = none, contents: Contents? = none
  groups = groups_of(tree, node)
  for fact, group in groups {
    invariant if last_group is some(top) {
      (contents is none) == is_crowded(tree, top, reach)
        and if contents is some(features) { are_contents_of(features, tree, top) }
    }

    invariant every clue: IdClue {
      clues.any(rated => rated.clue == clue)
        == (is_nearby(tree, node, clue, reach)
          and not (clue.place is :in_group(name) and _rest.has(:named(name))))
    }

    :named(name) = fact else continue
    if group.node < highest or makes_redundant_clues(tree, fact) { continue }
    if group.node != last_group {
      last_group = group.node
      contents = contents_unless_crowded(tree, points, group.node, reach)
    }

    if contents is some(features) {
      add_clues(edit clues, :in_group(name), features, group_rating: group.stability)
    }
  }

  clues
}

// Whether `inside` a group's feature would do as well as any group clue that starts with it.
fn makes_redundant_clues(tree: Tree, group_fact: IdFact) -> Bool {
  tree.holders_of(group_fact).size == 1
}

proof fn groups_are_not_empty(tree: Tree) {
  claim every other in 0..tree.size() {
    every step in 0..tree.size() {
      if is_below(tree, other, step) { count_below(tree, step) > 0 }
    }
  }
}

proof fn counts_agree(tree: Tree, points: [Int], step: Int) {
  require points.size == tree.size()
  require every other, point in points { is_below(tree, other, step) == (point >= step) }
  claim points.count(point => point >= step) == count_below(tree, step)
}

// Returns the least number that a node on the path can have, if at most `reach` are below it.
fn highest_in_reach(points: [Int], reach: Reach) -> Size {
  require every point in points { point < points.size }
  claim every step in 0..points.size {
    (step >= result) == (points.count(point => point >= step) <= reach)
  }

  var branches = List.filled(points.size, 0)
  for done, point in points {
    invariant every step, count in branches { count == points[..done].count(each => each == step) }

    if point >= 0 { branches[point] += 1 }
  }

  var below = 0
  for step in reverse 0..points.size {
    invariant below == points.count(point => point >= step) and below <= reach

    below += branches[step]
    if below > reach { return step + 1 }
  }

  0
}

// Returns what a group on the path contains, or none if it has too many features to be in reach.
fn contents_unless_crowded(tree: Tree, points: [Int], group: Node, reach: Reach) -> Contents? {
  require points.size == tree.size()
  claim if every other, point in points { is_below(tree, other, group) == (point >= group) } {
    (result is none) == is_crowded(tree, group, reach)
      and if result is some(features) { are_contents_of(features, tree, group) }
  }

  // The reach may be the largest Int, so the limit needs a wider type.
  if count_names(tree, points, group) > names_per_node * (i128(reach) + 1) { return none }
  features_below(tree, points, group)
}

// Counts the named features of a node on the path and of those below it. No real tree has more than
// an Int can count, but it takes an i128 to prove that a sum of sizes never overflows.
fn count_names(tree: Tree, points: [Int], step: Node) -> i128 {
  require points.size == tree.size()
  claim if every other, point in points { is_below(tree, other, step) == (point >= step) } {
    result == names_within(tree, step)
  }

  var count: i128 = 0
  for node, point in points {
    if node == step or point >= step { count += tree.name_count(node) }
  }

  count
}

// Returns what a node on the path contains.
fn features_below(tree: Tree, points: [Int], step: Node) -> Contents {
  require points.size == tree.size()
  claim every fact: IdFact {
    result.has(fact)
      == (fact is :named(_)
        and any node, point in points { point >= step and tree.has(node, fact) })
  }

  var features = Contents()
  for node, point in points {
    if point < step { continue }
    for rated in tree.facts(node) {
      if rated.fact is not :named(_) { continue }
      edit best = features.get_or_insert(rated.fact, rated.stability)
      best = max(best, rated.stability)
    }
  }

  features
}

// Adds a clue about each feature. A group clue also relies on the group's own feature, so it goes
// by the lower of the two ratings.
fn add_clues(
  edit clues: List<RatedClue>,
  place: IdPlace,
  features: Contents,
  group_rating: Stability?,
) {
  require every fact, _ in features { fact is :named(_) }
  claim every clue: IdClue {
    clues.any(rated => rated.clue == clue)
      == ((old clues).any(rated => rated.clue == clue)
        or (clue.place == place and features.has(clue.fact)))
  }

  for fact, stability in features {
    clue = IdClue { place, fact }
    lowest = if group_rating is some(rating) { min(stability, rating) } else { stability }
    clues.push(RatedClue { clue, stability: stability_at(place, lowest) })
  }
}

// Nothing is lost by leaving a redundant clue out.
pub proof fn inside_will_do(tree: Tree, node: Node, other: Int, clue: IdClue) {
  claim if is_redundant(tree, clue) and holds(tree, node, clue) and clue.place is :in_group(name) {
    holds(tree, other, clue)
      == holds(tree, other, IdClue { place: :any_ancestor, fact: :named(name) })
  }
}
