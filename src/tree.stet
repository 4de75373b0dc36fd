// The package's copy of a user's tree: its shape, and what's known about each node.
import ./clue { Fact, Stability }

// Nodes are numbered from 0, in the order that they were added to their tree.
pub type Node = Size

// What a user says about a node. The tree counts positions itself, so `position` only rates one.
pub type Feature = named(name: Text, value: Text, stability: Stability) | position(Stability)

pub data RatedFact { fact: Fact, stability: Stability }

// The tree's shape is trusted least, unless the user rates it.
const unrated: Stability = 1

// A shortcut to the ancestor that's `levels` up.
type Jump { to: Node, levels: Size } where levels > 0

type Entry {
  parent: Node?,
  position: Size,
  jump: Jump?,
  facts: List<RatedFact>,
  child_count: Size = 0,
}
  claim @facts.any(rated => rated.fact is :root) == (@parent is none)
  claim @facts.any(rated => rated.fact == :position(@position))
  claim every rated in @facts {
    if rated.fact is :position(index) { index == @position }
  }

// `holders` lists the nodes that have each fact, so that a pass over the tree compares no text.
pub type Tree { entries: List<Entry>, root_count: Size, holders: Map<Fact, List<Node>> }
  claim every fact: Fact {
    every node: Node {
      is_listed(@holders, fact, node)
        == (node < @entries.size and @entries[node].facts.any(rated => rated.fact == fact))
    }
  }

  // Parents come before their children, so there are no cycles.
  claim every node, entry in @entries {
    if entry.parent is some(parent) { parent < node }
  }

  // The counts that new nodes get their positions from.
  claim @root_count == @entries.count(entry => entry.parent is none)
  claim every node, entry in @entries {
    entry.child_count == @entries.count(child => child.parent == node)
  }

  // No two siblings have the same position.
  claim every entry in @entries {
    entry.position
      < if entry.parent is some(parent) { @entries[parent].child_count } else { @root_count }
  }
  claim every later, entry in @entries {
    every earlier in 0..later {
      @entries[earlier].parent != entry.parent or @entries[earlier].position < entry.position
    }
  }

  claim every entry in @entries {
    if entry.jump is some(jump) {
      entry.parent is some(parent) and is_jump_via(@entries, parent, jump)
    }
  }

  claim every node, entry in @entries {
    if entry.jump is some(jump) { jump.to + jump.levels <= node }
  }

spec fn is_listed(holders: Map<Fact, List<Node>>, fact: Fact, node: Node) -> Bool {
  holders.get(fact) is some(nodes) and nodes.has(node)
}

// A jump goes to the parent, or on from there by two more jumps.
spec fn is_jump_via(entries: [Entry], parent: Node, jump: Jump) -> Bool {
  if jump.levels == 1 { return jump.to == parent }
  first = entries.get(parent)?.jump else return false
  second = entries.get(first.to)?.jump else return false
  jump.to == second.to
    and second.to <= first.to <= parent
    and jump.levels == 1 + first.levels + second.levels
}

pub fn Tree.new() -> Tree {
  claim result.size() == 0

  Tree { entries: [], root_count: 0, holders: Map() }
}

pub fn Tree.size(self) -> Size { @entries.size }

// How many nodes have this parent. With none, it counts the roots.
internal spec fn Tree.count_under(self, parent: Node?) -> Int {
  @entries.count(entry => entry.parent == parent)
}

// Whether a node that's added with this parent, position and features should have a rated fact.
internal spec fn is_given(
  rated: RatedFact,
  parent: Node?,
  position: Int,
  features: [Feature],
) -> Bool {
  match rated.fact {
    :named(name, value) => features.has(:named(name, value, rated.stability))
    :position(index) => index == position
      and if features.any(feature => feature is :position(_)) {
        features.has(:position(rated.stability))
      } else {
        rated.stability == 1
      }
    :root => parent is none and rated.stability == 1
  }
}

// Adds a node as the last child of `parent`, or as a root if that's none.
pub fn Tree.add(edit self, parent: Node?, features: [Feature]) -> ignorable Node {
  require if parent is some(node) { node < @size() }
  claim result == (old self).size() and @size() == result + 1
  claim never panics

  // The new node has what the caller gave and nothing else, and comes after its earlier siblings.
  claim @parent(result) == parent
  claim every rated: RatedFact {
    @facts(result).has(rated) == is_given(rated, parent, (old self).count_under(parent), features)
  }

  claim every other: Node? {
    @count_under(other) == (old self).count_under(other) + if other == parent { 1 } else { 0 }
  }

  // The earlier nodes are as they were.
  claim every node in 0..result {
    @parent(node) == (old self).parent(node) and @facts(node) == (old self).facts(node)
  }

  jump = parent.map(node => @jump_from_child_of(node))
  position = if parent is some(node) { @entries[node].child_count } else { @root_count }
  facts = facts_from(parent, position, features)
  if parent is some(node) { @entries[node].child_count += 1 } else { @root_count += 1 }

  list_holder(edit @holders, @entries.size, facts)
  @entries.push(Entry { parent, position, jump, facts })
  @entries.size - 1
}

fn list_holder(edit holders: Map<Fact, List<Node>>, holder: Node, facts: [RatedFact]) {
  claim every fact: Fact {
    every node: Node {
      is_listed(holders, fact, node)
        == (is_listed(old holders, fact, node)
          or (node == holder and facts.any(rated => rated.fact == fact)))
    }
  }

  for rated in facts { holders.get_or_insert(rated.fact, []).push(holder) }
}

// Two jumps of the same length in a row merge into one, as the digits of a skew binary number do.
// Any ancestor is then a logarithmic number of steps away.
fn Tree.jump_from_child_of(self, parent: Node) -> Jump {
  if @entries[parent].jump is some(first)
      and @entries[first.to].jump is some(second)
      and first.levels == second.levels {
    return Jump { to: second.to, levels: 1 + first.levels + second.levels }
  }

  Jump { to: parent, levels: 1 }
}

fn facts_from(parent: Node?, position: Size, features: [Feature]) -> List<RatedFact> {
  claim every rated: RatedFact {
    result.has(rated) == is_given(rated, parent, position, features)
  }

  var facts = features.map(feature => rated_fact(feature, position))
  if not features.any(feature => feature is :position(_)) {
    facts.push(RatedFact { fact: :position(position), stability: unrated })
  }

  if parent is none { facts.push(RatedFact { fact: :root, stability: unrated }) }
  facts
}

fn rated_fact(feature: Feature, position: Size) -> RatedFact {
  match feature {
    :named(name, value, stability) => RatedFact { fact: :named(name, value), stability }
    :position(stability) => RatedFact { fact: :position(position), stability }
  }
}

internal fn Tree.parent(self, node: Node) -> Node? {
  require node < @size()
  claim if result is some(parent) { parent < node }

  @entries[node].parent
}

internal fn Tree.facts(self, node: Node) -> [RatedFact] {
  require node < @size()

  @entries[node].facts
}

internal fn Tree.has(self, node: Node, fact: Fact) -> Bool {
  require node < @size()
  claim if fact is :root { result == (@parent(node) is none) }

  @facts(node).any(rated => rated.fact == fact)
}

// Returns the nodes that have the fact. One that has it twice is listed twice.
internal fn Tree.holders_of(self, fact: Fact) -> [Node] {
  claim every node: Node { result.has(node) == (node < @size() and @has(node, fact)) }

  if @holders.get(fact) is some(nodes) { nodes } else { [] }
}

// Says for each node whether it has the fact.
internal fn Tree.flags(self, fact: Fact) -> List<Bool> {
  claim result.size == @size()
  claim every node in 0..@size() { result[node] == @has(node, fact) }

  var flags = List.filled(@size(), false)
  if @holders.get(fact) is some(nodes) {
    for node in nodes { flags[node] = true }
  }

  flags
}

// Returns the node that's `levels` above this one, or none if the tree doesn't go that high.
internal fn Tree.ancestor(self, node: Node, levels: Size) -> Node? {
  require node < @size()
  claim result == @above(node, levels)

  var at = node, left = levels
  while left > 0 {
    decreases left
    invariant at < @size() and @above(at, left) == @above(node, levels)

    if @entries[at].jump is some(jump) and jump.levels <= left {
      proof jump_is_a_shortcut(self, at, left)
      at = jump.to
      left -= jump.levels
    } else {
      at = try @parent(at)
      left -= 1
    }
  }

  at
}

internal spec fn Tree.above(self, node: Int, levels: Int) -> Node? {
  claim if result is some(ancestor) { ancestor <= node < @size() }

  if not 0 <= node < @size() { return none }
  if levels <= 0 { node } else { @above(try @parent(node), levels - 1) }
}

proof fn jump_is_a_shortcut(tree: Tree, node: Node, levels: Int) {
  require node < tree.size()
  decreases node
  claim if tree.entries[node].jump is some(jump) and jump.levels <= levels {
    tree.above(node, levels) == tree.above(jump.to, levels - jump.levels)
  }

  if tree.entries[node].parent is some(parent) and tree.entries[parent].jump is some(first) {
    jump_is_a_shortcut(tree, parent, levels - 1)
    jump_is_a_shortcut(tree, first.to, levels - 1 - first.levels)
  }
}

// Returns a fact that's true some levels above `node`, and not that far above `other`.
internal spec fn Tree.difference(self, node: Node, other: Node) -> (Int, Fact) {
  require node < @size() and other < @size() and node != other
  decreases node
  claim 0 <= result.0 <= node
  claim @above(node, result.0) is some(ours) and @has(ours, result.1)
  claim if @above(other, result.0) is some(theirs) { not @has(theirs, result.1) }

  if @parent(node) == @parent(other) { return (0, :position(@entries[node].position)) }
  parent = @parent(node) else return (0, :root)
  other_parent = @parent(other) else return (1, :position(@entries[parent].position))
  (levels, fact) = @difference(parent, other_parent)
  (levels + 1, fact)
}
