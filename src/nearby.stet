// What can be said about a node from what it contains, and from what its groups contain.
import ./ancestry { branch_points, groups_of, is_at_or_below }
import ./clue { Stability }
import ./evidence { stability_at }
import ./ids { IdClue, IdFact, IdPlace, RatedClue }
import ./matching { contains, group_of, holds, is_below }
import ./tree { Node, Tree }

// The most nodes that may be below a node or a group, if a clue is to say what it contains.
pub type Reach = Int where it >= 0

pub spec fn count_below(tree: Tree, node: Int) -> Int {
  range_list(0, tree.size()).count(other => is_below(tree, other, node))
}

// There's a group clue for each pair of a group's feature and one below it. So a group and the
// nodes below it may only have this many named features for each node that the reach allows there.
const names_per_node = 8

pub spec fn names_within(tree: Tree, node: Int) -> Int {
  range_list(0, tree.size())
    .sum(other => if is_at_or_below(tree, other, node) { tree.name_count(other) } else { 0 })
}

spec fn is_crowded(tree: Tree, group: Int, reach: Int) -> Bool {
  names_within(tree, group) > 8 * (reach + 1)
}

// Whether a description of the node may use the clue.
pub spec fn is_in_reach(tree: Tree, node: Int, clue: IdClue, reach: Int) -> Bool {
  match clue.place {
    :up(_) | :any_ancestor => true
    :below => count_below(tree, node) <= reach
    :in_group(name) => group_of(tree, node, :named(name)) is some(group)
      and count_below(tree, group) <= reach
      and not is_crowded(tree, group, reach)
  }
}

// If only one node has the group's feature, `inside` that feature says as much, and costs no more.
pub spec fn is_redundant(tree: Tree, clue: IdClue) -> Bool {
  clue.place is :in_group(name) and tree.holders_of(:named(name)).size == 1
}

spec fn is_nearby(tree: Tree, node: Int, clue: IdClue, reach: Int) -> Bool {
  clue.place is :below | :in_group(_)
    and holds(tree, node, clue)
    and is_in_reach(tree, node, clue, reach)
    and not is_redundant(tree, clue)
}

// Returns every true clue that looks down the tree, is in reach and isn't redundant, from the
// nearest place first.
pub fn clues_nearby(tree: Tree, node: Node, reach: Reach) -> List<RatedClue> {
  require node < tree.size()
  claim every clue: IdClue {
    result.any(rated => rated.clue == clue) == is_nearby(tree, node, clue, reach)
  }

  var clues = List<RatedClue>()
  proof groups_are_not_empty(tree)
  if reach == 0 { return clues }

  points = branch_points(tree, node)
  highest = highest_in_reach(points, reach)
  prove every step in 0..tree.size() {
    if is_at_or_below(tree, node, step) { (step >= highest) == (count_below(tree, step) <= reach) }
  } by {
    counts_agree(tree, points, step)
  }

  if node < highest { return clues }

  var top = node, contents = features_below(tree, points, node)
  add_clues(edit clues, :below, contents, at_most: 100)
  groups = groups_of(tree, node)
  for fact, group in groups {
    invariant is_at_or_below(tree, node, top)
    invariant every held: IdFact {
      contents.has(held)
        == (held is :named(_)
          and contains(tree, top, held)
          and (top == node or not is_crowded(tree, top, reach)))
    }

    invariant every clue: IdClue {
      clues.any(rated => rated.clue == clue)
        == (is_nearby(tree, node, clue, reach)
          and not (clue.place is :in_group(name) and _rest.has(:named(name))))
    }

    if group.node < highest or tree.holders_of(fact).size == 1 { continue }
    :named(name) = fact else continue

    // One ancestor is often the group for several features in a row.
    if group.node != top {
      top = group.node
      is_small = count_names(tree, points, top) <= names_per_node * (i128(reach) + 1)
      contents = if is_small { features_below(tree, points, top) } else { Map() }
    }

    add_clues(edit clues, :in_group(name), contents, at_most: group.stability)
  }

  clues
}

proof fn groups_are_not_empty(tree: Tree) {
  claim every other in 0..tree.size() {
    every step in 0..tree.size() {
      if is_below(tree, other, step) { count_below(tree, step) > 0 }
    }
  }
}

proof fn counts_agree(tree: Tree, points: [Int], step: Int) {
  require points.size == tree.size()
  require every other, point in points { is_below(tree, other, step) == (point >= step) }
  claim points.count(point => point >= step) == count_below(tree, step)
}

// Returns the least number that a node on the path can have, if at most `reach` are below it.
fn highest_in_reach(points: [Int], reach: Reach) -> Size {
  require every point in points { point < points.size }
  claim every step in 0..points.size {
    (step >= result) == (points.count(point => point >= step) <= reach)
  }

  var branches = List.filled(points.size, 0)
  for done, point in points {
    invariant every step, count in branches { count == points[..done].count(each => each == step) }

    if point >= 0 { branches[point] += 1 }
  }

  var below = 0
  for step in reverse 0..points.size {
    invariant below == points.count(point => point >= step) and below <= reach

    below += branches[step]
    if below > reach { return step + 1 }
  }

  0
}

// Counts the named features of a node on the path and of those below it.
fn count_names(tree: Tree, points: [Int], step: Node) -> i128 {
  require points.size == tree.size()
  claim if every other, point in points { is_below(tree, other, step) == (point >= step) } {
    result == names_within(tree, step)
  }

  var count: i128 = 0
  for node, point in points {
    if node == step or point >= step { count += tree.name_count(node) }
  }

  count
}

// Returns the named features that are below a node on the path, each with its best rating.
fn features_below(tree: Tree, points: [Int], step: Node) -> Map<IdFact, Stability> {
  require points.size == tree.size()
  claim every fact: IdFact {
    result.has(fact)
      == (fact is :named(_)
        and any node, point in points { point >= step and tree.has(node, fact) })
  }

  var features = Map<IdFact, Stability>()
  for node, point in points {
    if point < step { continue }
    for rated in tree.facts(node) {
      if rated.fact is not :named(_) { continue }
      edit best = features.get_or_insert(rated.fact, rated.stability)
      best = max(best, rated.stability)
    }
  }

  features
}

fn add_clues(
  edit clues: List<RatedClue>,
  place: IdPlace,
  features: Map<IdFact, Stability>,
  at_most: Stability,
) {
  require every fact, _ in features { fact is :named(_) }
  claim every clue: IdClue {
    clues.any(rated => rated.clue == clue)
      == ((old clues).any(rated => rated.clue == clue)
        or (clue.place == place and features.has(clue.fact)))
  }

  for fact, stability in features {
    clue = IdClue { place, fact }
    clues.push(RatedClue { clue, stability: stability_at(place, min(stability, at_most)) })
  }
}

// Nothing is lost by leaving a redundant clue out.
pub proof fn inside_will_do(tree: Tree, node: Node, other: Int, clue: IdClue) {
  claim if is_redundant(tree, clue) and holds(tree, node, clue) and clue.place is :in_group(name) {
    holds(tree, other, clue)
      == holds(tree, other, IdClue { place: :any_ancestor, fact: :named(name) })
  }
}
