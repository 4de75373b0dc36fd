// Tests all of a pool's clues against one node after another.
//
// A pool can have a group clue for every pair of a few hundred features, and a rival's group can be
// the whole tree. So each feature is looked for once, and a clue then compares two numbers.
import ./ancestry { branch_points, groups_of }
import ./clue { Clue, Fact, RatedClue, Stability }
import ./evidence { clues_about }
import ./matching { contains, holds }
import ./tree { Node, Tree }

// How to test a clue. The numbers are positions in a checklist's `features`.
type Check = upward | below(feature: Size) | in_group(group: Size, feature: Size)

pub type Checklist {
  pub readonly tree: read Tree,
  pub readonly pool: [RatedClue],
  features: Set<Fact>,
  checks: List<Check>,
}

pub fn Checklist.new(tree: Tree, pool: [RatedClue]) -> Checklist {
  var features = Set<Fact>(), checks = List<Check>()
  for rated in pool { checks.push(check_for(rated.clue, edit features)) }
  Checklist { tree, pool, features, checks }
}

fn check_for(clue: Clue, edit features: Set<Fact>) -> Check {
  match clue.place {
    :up(_) | :any_ancestor => :upward
    :below => :below(listed(clue.fact, edit features))
    :in_group(name, value) => {
      group = listed(:named(name, value), edit features)
      :in_group(group, listed(clue.fact, edit features))
    }
  }
}

fn listed(fact: Fact, edit features: Set<Fact>) -> Size {
  features.position(fact) else {
    features.add(fact)
    features.size - 1
  }
}

// All that it takes to say which of a checklist's clues are true of one node.
pub type Profile {
  pub readonly checklist: read Checklist,
  pub readonly node: Node,
  upward: Map<Clue, Stability>,
  locations: List<Location>,
}

pub fn Checklist.profile(self, node: Node) -> Profile {
  require node < @tree.size()

  upward = clues_about(@tree, node)
  Profile { checklist: self, node, upward, locations: locate(@tree, node, @features) }
}

// Whether the clue at that index in the pool is true of the node.
pub fn Profile.passes(self, at: Size) -> Bool {
  require at < @checklist.pool.size
  claim result == holds(@checklist.tree, @node, @checklist.pool[at].clue)

  match @checklist.checks[at] {
    :upward => @upward.has(@checklist.pool[at].clue)
    :below(feature) => @locations[feature].container >= @node
    :in_group(group, feature) =>
      @locations[group].group is some(top) and @locations[feature].container >= top
  }
}

// Where a feature is, as seen from one node. `container` is the lowest of that node and its
// ancestors that contains the feature, or -1.
type Location { group: Node?, container: Int }

fn locate(tree: Tree, node: Node, features: Set<Fact>) -> List<Location> {
  require node < tree.size()

  if features.is_empty() { return [] }

  points = branch_points(tree, node)
  groups = groups_of(tree, node)
  features.map(fact => {
    var container = -1
    for holder in tree.holders_of(fact) { container = max(container, points[holder]) }
    Location { group: groups.get(fact)?.node, container }
  })
}
