// The package's copy of a user's tree: its shape, and what's known about each node.
import ./clue { Clue, Fact, Place, Stability }
import ./ids { IdClue, IdFact, IdPlace, NameId }

part tree_jumps, tree_names

// Nodes are numbered from 0, in the order that they were added to their tree.
pub type Node = Size

// What a user says about a node. The tree counts positions itself, so `position` only rates one.
pub type Feature = named(name: Text, value: Text, stability: Stability) | position(Stability)

pub data RatedFact { fact: IdFact, stability: Stability }

// The tree's shape is trusted least, unless the user rates it.
const unrated: Stability = 1

type Entry {
  parent: Node?,
  position: Size,
  jump: Jump?,
  facts: List<RatedFact>,
  child_count: Size = 0,
}
  claim @facts.any(rated => rated.fact is :root) == (@parent is none)
  claim @facts.any(rated => rated.fact == :position(@position))
  claim every rated in @facts {
    if rated.fact is :position(index) { index == @position }
  }

// `holders` lists the nodes that have each fact, so that a pass over the tree looks at no others.
pub type Tree {
  entries: List<Entry>,
  root_count: Size,
  names: Names,
  holders: Map<IdFact, List<Node>>,
}
  // Every id that a node has is in the table, which tree_names.stet keeps.
  claim every entry in @entries {
    every rated in entry.facts { is_known(@names, rated.fact) }
  }

  claim every fact: IdFact {
    every node: Node {
      is_listed(@holders, fact, node)
        == (node < @entries.size and @entries[node].facts.any(rated => rated.fact == fact))
    }
  }

  // Parents come before their children, so there are no cycles.
  claim every node, entry in @entries {
    if entry.parent is some(parent) { parent < node }
  }

  // The counts that new nodes get their positions from.
  claim @root_count == @entries.count(entry => entry.parent is none)
  claim every node, entry in @entries {
    entry.child_count == @entries.count(child => child.parent == node)
  }

  // No two siblings have the same position.
  claim every entry in @entries {
    entry.position
      < if entry.parent is some(parent) { @entries[parent].child_count } else { @root_count }
  }
  claim every later, entry in @entries {
    every earlier in 0..later {
      @entries[earlier].parent != entry.parent or @entries[earlier].position < entry.position
    }
  }

  // Each jump is a true shortcut, as tree_jumps.stet makes them.
  claim every entry in @entries {
    if entry.jump is some(jump) {
      entry.parent is some(parent) and is_jump_via(@entries, parent, jump)
    }
  }

  claim every node, entry in @entries {
    if entry.jump is some(jump) { jump.to + jump.levels <= node }
  }

pub fn Tree.new() -> Tree {
  claim result.size() == 0

  Tree { entries: [], root_count: 0, names: Map(), holders: Map() }
}

pub fn Tree.size(self) -> Size { @entries.size }

// Adds a node as the last child of `parent`, or as a root if that's none.
pub fn Tree.add(edit self, parent: Node?, features: [Feature]) -> ignorable Node {
  require if parent is some(node) { node < @size() }
  claim result == (old self).size() and @size() == result + 1
  claim never panics

  // The new node has what the caller gave and nothing else, and comes after its earlier siblings.
  claim @parent(result) == parent
  claim @name_count(result) == features.count(feature => feature is :named(_, _, _))
  claim every fact: Fact {
    every stability: Stability {
      @rates(result, fact, stability)
        == is_given(fact, stability, parent, (old self).count_under(parent), features)
    }
  }

  claim every other: Node? {
    @count_under(other) == (old self).count_under(other) + if other == parent { 1 } else { 0 }
  }

  // The earlier nodes keep their parents, and the ids and ratings of their facts.
  claim every node in 0..result {
    @parent(node) == (old self).parent(node) and @facts(node) == (old self).facts(node)
  }

  // That would still hold if an id now stood for other text. So this says that they have the same
  // facts when those are looked up by text, even one that the new node is the first to have.
  claim every node in 0..result {
    every fact: Fact {
      @has(node, @to_id_fact(fact)) == (old self).has(node, (old self).to_id_fact(fact))
    }
  }

  jump = parent.map(node => @jump_from_child_of(node))
  position = if parent is some(node) { @entries[node].child_count } else { @root_count }
  facts = facts_from(edit @names, parent, position, features)
  proof new_names_match_no_old_id(old @names, @names)
  if parent is some(node) { @entries[node].child_count += 1 } else { @root_count += 1 }

  list_holder(edit @holders, @entries.size, facts)
  @entries.push(Entry { parent, position, jump, facts })
  @entries.size - 1
}

// How many nodes have this parent. With none, it counts the roots.
internal spec fn Tree.count_under(self, parent: Node?) -> Int {
  @entries.count(entry => entry.parent == parent)
}

// Whether a node that's added with this parent, position and features should have a rated fact.
internal spec fn is_given(
  fact: Fact,
  stability: Stability,
  parent: Node?,
  position: Int,
  features: [Feature],
) -> Bool {
  match fact {
    :named(name, value) => features.has(:named(name, value, stability))
    :position(index) => index == position
      and if features.any(feature => feature is :position(_)) {
        features.has(:position(stability))
      } else {
        stability == 1
      }
    :root => parent is none and stability == 1
  }
}

internal spec fn Tree.rates(self, node: Node, fact: Fact, stability: Stability) -> Bool {
  node < @size() and @facts(node).has(RatedFact { fact: @to_id_fact(fact), stability })
}

fn facts_from(
  edit names: Names,
  parent: Node?,
  position: Size,
  features: [Feature],
) -> List<RatedFact> {
  claim keeps_ids(old names, names) and every rated in result { is_known(names, rated.fact) }
  claim result.count(rated => rated.fact is :named(_))
    == features.count(feature => feature is :named(_, _, _))
  claim every fact: Fact {
    every stability: Stability {
      result.has(RatedFact { fact: id_fact_in(names, fact), stability })
        == is_given(fact, stability, parent, position, features)
    }
  }

  var facts = List<RatedFact>()
  facts.reserve(features.size + 1)
  for done, feature in features {
    invariant keeps_ids(old names, names) and facts.size == done
    invariant every at, rated in facts { stands_for(rated, features[at], position, names) }
    invariant facts.count(rated => rated.fact is :named(_))
      == features[..done].count(each => each is :named(_, _, _))

    facts.push(rated_fact(edit names, feature, position))
  }

  if not features.any(feature => feature is :position(_)) {
    facts.push(RatedFact { fact: :position(position), stability: unrated })
  }

  if parent is none { facts.push(RatedFact { fact: :root, stability: unrated }) }
  facts
}

internal fn Tree.parent(self, node: Node) -> Node? {
  require node < @size()
  claim if result is some(parent) { parent < node }

  @entries[node].parent
}

internal fn Tree.facts(self, node: Node) -> [RatedFact] {
  require node < @size()

  @entries[node].facts
}

// How many named features the node was given.
internal fn Tree.name_count(self, node: Node) -> Size {
  require node < @size()

  @facts(node).count(rated => rated.fact is :named(_))
}

internal fn Tree.has(self, node: Node, fact: IdFact) -> Bool {
  require node < @size()
  claim if fact is :root { result == (@parent(node) is none) }
  claim if result { @knows(fact) }

  @facts(node).any(rated => rated.fact == fact)
}

internal spec fn Tree.above(self, node: Int, levels: Int) -> Node? {
  claim if result is some(ancestor) { ancestor <= node < @size() }

  if not 0 <= node < @size() { return none }
  if levels <= 0 { node } else { @above(try @parent(node), levels - 1) }
}

// Returns a fact that's true some levels above `node`, and not that far above `other`.
internal spec fn Tree.difference(self, node: Node, other: Node) -> (Int, IdFact) {
  require node < @size() and other < @size() and node != other
  decreases node
  claim 0 <= result.0 <= node
  claim @above(node, result.0) is some(ours) and @has(ours, result.1)
  claim if @above(other, result.0) is some(theirs) { not @has(theirs, result.1) }

  if @parent(node) == @parent(other) { return (0, :position(@entries[node].position)) }
  parent = @parent(node) else return (0, :root)
  other_parent = @parent(other) else return (1, :position(@entries[parent].position))
  (levels, fact) = @difference(parent, other_parent)
  (levels + 1, fact)
}

spec fn is_listed(holders: Map<IdFact, List<Node>>, fact: IdFact, node: Node) -> Bool {
  holders.get(fact) is some(nodes) and nodes.has(node)
}

fn list_holder(edit holders: Map<IdFact, List<Node>>, holder: Node, facts: [RatedFact]) {
  claim every fact: IdFact {
    every node: Node {
      is_listed(holders, fact, node)
        == (is_listed(old holders, fact, node)
          or (node == holder and facts.any(rated => rated.fact == fact)))
    }
  }

  for rated in facts { holders.get_or_insert(rated.fact, []).push(holder) }
}

// Returns the nodes that have the fact. One that has it twice is listed twice.
internal fn Tree.holders_of(self, fact: IdFact) -> [Node] {
  claim every node: Node { result.has(node) == (node < @size() and @has(node, fact)) }

  if @holders.get(fact) is some(nodes) { nodes } else { [] }
}

// Says for each node whether it has the fact.
internal fn Tree.flags(self, fact: IdFact) -> List<Bool> {
  claim result.size == @size()
  claim every node in 0..@size() { result[node] == @has(node, fact) }

  var flags = List.filled(@size(), false)
  if @holders.get(fact) is some(nodes) {
    for node in nodes { flags[node] = true }
  }

  flags
}
