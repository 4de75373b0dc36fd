// Tests all of a pool's clues against one node after another.
//
// A pool can have a group clue for every pair of a few hundred features, and a rival's group can be
// the whole tree. So each feature is looked for once, and a clue then compares two numbers.
import ./ancestry { branch_points, groups_of, is_at_or_below }
import ./clue { Stability }
import ./evidence { clues_about }
import ./ids { IdClue, IdFact, RatedClue }
import ./matching { contains, group_of, holds }
import ./tree { Node, Tree }

// How to test a clue. The numbers are positions in a checklist's `features`.
type Check = upward | below(feature: Size) | in_group(group: Size, feature: Size)

pub type Checklist {
  pub readonly tree: read Tree,
  pub readonly pool: [RatedClue],
  features: Set<IdFact>,
  checks: List<Check>,
}
  claim @checks.size == @pool.size
    and every at, check in @checks { is_check_for(check, @pool[at].clue, @features.keys()) }

spec fn is_check_for(check: Check, clue: IdClue, features: [IdFact]) -> Bool {
  match check {
    :upward => clue.place is :up(_) | :any_ancestor
    :below(feature) => clue.place is :below and is_listed(clue.fact, features, feature)
    :in_group(group, feature) => clue.place is :in_group(name)
      and is_listed(:named(name), features, group)
      and is_listed(clue.fact, features, feature)
  }
}

spec fn is_listed(fact: IdFact, features: [IdFact], at: Size) -> Bool {
  at < features.size and features[at] == fact
}

pub fn Checklist.new(tree: Tree, pool: [RatedClue]) -> Checklist {
  claim identical(result.tree, tree) and result.pool == pool

  var features = Set<IdFact>(), checks = List<Check>()
  for rated in pool { checks.push(check_for(rated.clue, edit features)) }

  Checklist { tree, pool, features, checks }
}

fn check_for(clue: IdClue, edit features: Set<IdFact>) -> Check {
  claim is_check_for(result, clue, features.keys())
  claim (old features).keys().is_prefix_of(features.keys())

  match clue.place {
    :up(_) | :any_ancestor => :upward
    :below => :below(listed(clue.fact, edit features))
    :in_group(name) => {
      group = listed(:named(name), edit features)
      :in_group(group, listed(clue.fact, edit features))
    }
  }
}

fn listed(fact: IdFact, edit features: Set<IdFact>) -> Size {
  claim is_listed(fact, features.keys(), result)
  claim (old features).keys().is_prefix_of(features.keys())

  features.position(fact) else {
    features.add(fact)
    features.size - 1
  }
}

// All that it takes to say which of a checklist's clues are true of one node.
pub type Profile {
  pub readonly checklist: read Checklist,
  pub readonly node: Node,
  upward: Map<IdClue, Stability>,
  locations: List<Location>,
}
  claim @node < @checklist.tree.size()
  claim every clue: IdClue {
    if clue.place is :up(_) | :any_ancestor {
      @upward.has(clue) == holds(@checklist.tree, @node, clue)
    }
  }

  claim are_locations_of(@locations, @checklist.features.keys(), @checklist.tree, @node)

pub fn Checklist.profile(self, node: Node) -> Profile {
  require node < @tree.size()
  claim identical(result.checklist, self) and result.node == node

  upward = clues_about(@tree, node)
  Profile { checklist: self, node, upward, locations: locate(@tree, node, @features) }
}

// Whether the clue at that index in the pool is true of the node.
pub fn Profile.passes(self, at: Size) -> Bool {
  require at < @checklist.pool.size
  claim result == holds(@checklist.tree, @node, @checklist.pool[at].clue)

  match @checklist.checks[at] {
    :upward => @upward.has(@checklist.pool[at].clue)
    :below(feature) => @locations[feature].container >= @node
    :in_group(group, feature) =>
      @locations[group].group is some(top) and @locations[feature].container >= top
  }
}

// Where a feature is, as seen from one node. `container` is the lowest of that node and its
// ancestors that contains the feature, or -1.
type Location { group: Node?, container: Int }

spec fn are_locations_of(
  locations: [Location],
  features: [IdFact],
  tree: Tree,
  node: Node,
) -> Bool {
  locations.size == features.size and every at, location in locations {
    location.group == group_of(tree, node, features[at]) and every step in 0..tree.size() {
      if is_at_or_below(tree, node, step) {
        contains(tree, step, features[at]) == (location.container >= step)
      }
    }
  }
}

fn locate(tree: Tree, node: Node, features: Set<IdFact>) -> List<Location> {
  require node < tree.size()
  claim are_locations_of(result, features.keys(), tree, node)

  if features.is_empty() { return [] }

  points = branch_points(tree, node)
  groups = groups_of(tree, node)
  List.filled_by(features.size, at => {
    fact = features.key_at(at)
    Location { group: groups.get(fact)?.node, container: lowest_point(tree, points, fact) }
  })
}

// Returns the lowest place where a node that has the fact branches off the path, or -1.
fn lowest_point(tree: Tree, points: [Int], fact: IdFact) -> Int {
  require points.size == tree.size()
  claim every holder, point in points {
    if tree.has(holder, fact) { point <= result }
  }

  claim result == -1 or any holder, point in points { tree.has(holder, fact) and point == result }

  var lowest = -1
  for holder in tree.holders_of(fact) { lowest = max(lowest, points[holder]) }
  lowest
}
