// A tree as its caller knows it: the parent and features of each node, in the order they're added.
// This says what a clue means without looking at a `Tree`, and proves that a `Tree` agrees. It's
// only here for proved.stet. A method that's named as a function about a `Tree` is its counterpart.
import ./address { Address }
import ./clue { Clue, Fact, Stability }
import ./matching { fits, group_of, holds, is_below, is_inside }
import ./nearby { count_below, is_in_reach, names_within }
import ./tree { Feature, Node, Tree, is_given }

pub data Item { parent: Node?, features: List<Feature> }

pub data Outline { items: List<Item> }
  where every node, item in items {
    if item.parent is some(parent) { parent < node }
  }

pub spec fn Outline.matches(self, node: Int, clues: [Clue]) -> Bool {
  every clue in clues { @is_true(node, clue) }
}

pub spec fn Outline.votes(self, node: Int, address: Address) -> Int {
  address.descriptions.sum(each => if @matches(node, each.clues) { each.weight } else { 0 })
}

pub spec fn Outline.is_true(self, node: Int, clue: Clue) -> Bool {
  match clue.place {
    :up(levels) => @has_above(node, levels, clue.fact)
    :any_ancestor => @is_inside(node, clue.fact)
    :below => @contains(node, clue.fact)
    :in_group(name, value) =>
      @group_of(node, :named(name, value)) is some(group) and @contains(group, clue.fact)
  }
}

// Whether a description of the node may use the clue. The limit is a bare number, so that it can't
// change along with the code's constant.
pub spec fn Outline.is_in_reach(self, node: Int, clue: Clue, reach: Int) -> Bool {
  match clue.place {
    :up(_) | :any_ancestor => true
    :below => @count_below(node) <= reach
    :in_group(name, value) => @group_of(node, :named(name, value)) is some(group)
      and @count_below(group) <= reach
      and @names_within(group) <= 8 * (reach + 1)
  }
}

spec fn Outline.count_below(self, node: Int) -> Int {
  range_list(0, @items.size).count(other => @is_below(other, node))
}

// The named features of the node and of those below it, as they were listed.
spec fn Outline.names_within(self, node: Int) -> Int {
  range_list(0, @items.size)
    .sum(other => if other == node or @is_below(other, node) { @name_count(other) } else { 0 })
}

spec fn Outline.name_count(self, node: Int) -> Int {
  item = @items.get(node) else return 0
  item.features.count(feature => feature is :named(_, _, _))
}

// Whether the node that's `levels` above this one has the fact.
spec fn Outline.has_above(self, node: Int, levels: Int, fact: Fact) -> Bool {
  decreases max(levels, 0)

  item = @items.get(node) else return false
  if levels <= 0 { return @has(node, fact) }
  item.parent is some(parent) and @has_above(parent, levels - 1, fact)
}

spec fn Outline.is_inside(self, node: Int, fact: Fact) -> Bool {
  decreases max(node, 0)

  parent = @items.get(node)?.parent else return false
  @has(parent, fact) or @is_inside(parent, fact)
}

spec fn Outline.is_below(self, node: Int, ancestor: Int) -> Bool {
  decreases max(node, 0)

  parent = @items.get(node)?.parent else return false
  parent == ancestor or @is_below(parent, ancestor)
}

spec fn Outline.contains(self, node: Int, fact: Fact) -> Bool {
  any holder in 0..@items.size { @is_below(holder, node) and @has(holder, fact) }
}

spec fn Outline.group_of(self, node: Int, fact: Fact) -> Node? {
  decreases max(node, 0)

  parent = try @items.get(node)?.parent
  if @has(parent, fact) { parent } else { @group_of(parent, fact) }
}

spec fn Outline.has(self, node: Int, fact: Fact) -> Bool {
  item = @items.get(node) else return false
  match fact {
    :named(name, value) => any feature in item.features {
      feature is :named(its_name, its_value, _) and its_name == name and its_value == value
    }
    :position(index) => index == @items[..node].count(earlier => earlier.parent == item.parent)
    :root => item.parent is none
  }
}

// Whether `other` has the same nodes, each with its own features and parent, in any order among
// their siblings. `moved` has each node's number there.
pub spec fn Outline.is_reordered_as(self, other: Outline, moved: [Node]) -> Bool {
  other.items.size == @items.size == moved.size
    and (every node in 0..moved.size { moved[node] < moved.size and moved.has(node) })
    and (every node in 0..moved.size {
      every earlier in 0..node { moved[earlier] != moved[node] }
    })
    and every node, item in @items {
      other.items[moved[node]].features == item.features
        and other.items[moved[node]].parent == moved_to(item.parent, moved)
    }
}

spec fn moved_to(node: Node?, moved: [Node]) -> Node? { moved.get(try node) }

// Adds each item to a new tree, as a caller would.
pub fn Outline.tree(self) -> Tree {
  claim never panics
  claim result.size() == @items.size
  claim every node in 0..@items.size {
    every clue: Clue {
      holds(result, node, result.to_id_clue(clue)) == @is_true(node, clue)
    }
  }

  claim every node in 0..@items.size {
    every clue: Clue {
      every reach: Int {
        is_in_reach(result, node, result.to_id_clue(clue), reach) == @is_in_reach(node, clue, reach)
      }
    }
  }

  var built = Tree.new()
  for at, item in @items {
    invariant built.size() == at and is_copied(self, built)
    invariant every parent: Node? {
      built.count_under(parent) == @items[..at].count(earlier => earlier.parent == parent)
    }

    built.add(item.parent, item.features)
    proof facts_agree(self, built, at)
  }

  prove every node in 0..@items.size {
    every clue: Clue {
      holds(built, node, built.to_id_clue(clue)) == @is_true(node, clue)
    }
  } by {
    clue_agrees(self, built, node, clue)
  }

  proof shapes_agree(self, built)
  prove every node in 0..@items.size {
    count_below(built, node) == @count_below(node)
      and names_within(built, node) == @names_within(node)
  } by {
    counts_agree(self, built, node)
  }

  built
}

// Whether each node of the tree has the parent and the facts of its item.
spec fn is_copied(outline: Outline, tree: Tree) -> Bool {
  tree.size() <= outline.items.size and every node in 0..tree.size() {
    tree.parent(node) == outline.items[node].parent
      and tree.name_count(node) == outline.name_count(node)
      and every fact: Fact {
        tree.has(node, tree.to_id_fact(fact)) == outline.has(node, fact)
      }
  }
}

proof fn facts_agree(outline: Outline, tree: Tree, node: Node) {
  require node < tree.size() and node < outline.items.size

  spec item = outline.items[node]
  spec position = outline.items[..node].count(earlier => earlier.parent == item.parent)

  require every fact: Fact {
    every stability: Stability {
      tree.rates(node, fact, stability)
        == is_given(fact, stability, item.parent, position, item.features)
    }
  }

  claim every fact: Fact {
    tree.has(node, tree.to_id_fact(fact)) == outline.has(node, fact)
  }

  prove every fact: Fact {
    every rated in tree.facts(node) {
      if rated.fact == tree.to_id_fact(fact) {
        tree.rates(node, fact, rated.stability) and outline.has(node, fact)
      }
    }
  }

  prove every feature in item.features {
    match feature {
      :named(name, value, stability) => tree.rates(node, :named(name, value), stability)
      :position(stability) => tree.rates(node, :position(position), stability)
    }
  }

  prove if item.parent is none { tree.rates(node, :root, 1) }

  prove if not item.features.any(feature => feature is :position(_)) {
    tree.rates(node, :position(position), 1)
  }
}

proof fn clue_agrees(outline: Outline, tree: Tree, node: Node, clue: Clue) {
  require node < tree.size() == outline.items.size and is_copied(outline, tree)
  decreases node
  claim holds(tree, node, tree.to_id_clue(clue)) == outline.is_true(node, clue)

  shapes_agree(outline, tree)
  if tree.parent(node) is some(parent) {
    match clue.place {
      :up(0) => {}
      :up(levels) => clue_agrees(outline, tree, parent, Clue { ..clue, place: :up(levels - 1) })
      :any_ancestor => clue_agrees(outline, tree, parent, clue)
      :below | :in_group(_, _) => {}
    }
  }
}

spec fn has_same_ancestors(outline: Outline, tree: Tree, node: Node) -> Bool {
  (every top: Int { is_below(tree, node, top) == outline.is_below(node, top) })
    and every fact: Fact {
      group_of(tree, node, tree.to_id_fact(fact)) == outline.group_of(node, fact)
    }
}

proof fn shapes_agree(outline: Outline, tree: Tree) {
  require is_copied(outline, tree)
  claim every node in 0..tree.size() { has_same_ancestors(outline, tree, node) } by {
    ancestors_agree(outline, tree, node)
  }
}

proof fn ancestors_agree(outline: Outline, tree: Tree, node: Node) {
  require node < tree.size() and is_copied(outline, tree)
  decreases node
  claim has_same_ancestors(outline, tree, node)

  if tree.parent(node) is some(parent) { ancestors_agree(outline, tree, parent) }
}

proof fn counts_agree(outline: Outline, tree: Tree, node: Node) {
  require tree.size() == outline.items.size and is_copied(outline, tree)
  claim count_below(tree, node) == outline.count_below(node)
  claim names_within(tree, node) == outline.names_within(node)

  shapes_agree(outline, tree)
}

pub proof fn order_is_ignored(
  mine: Outline,
  other: Outline,
  moved: [Node],
  node: Node,
  clue: Clue,
) {
  require mine.is_reordered_as(other, moved) and node < moved.size
  claim clue.fact is :position(_) or mine.is_true(node, clue) == other.is_true(moved[node], clue)

  match clue.place {
    :up(levels) => ancestors_move(mine, other, moved, node, levels, clue.fact)
    :any_ancestor => ancestors_move(mine, other, moved, node, 0, clue.fact)
    :below => contents_move(mine, other, moved, node, clue.fact)
    :in_group(name, value) => {
      // The node keeps its group.
      ancestors_move(mine, other, moved, node, 0, :named(name, value))
      if mine.group_of(node, :named(name, value)) is some(group) {
        // And the group keeps its contents.
        contents_move(mine, other, moved, group, clue.fact)
      }
    }
  }
}

proof fn ancestors_move(
  mine: Outline,
  other: Outline,
  moved: [Node],
  node: Node,
  levels: Size,
  fact: Fact,
) {
  require mine.is_reordered_as(other, moved) and node < moved.size
  decreases node
  claim if mine.group_of(node, fact) is some(group) { group < node }
  claim if fact is not :position(_) {
    mine.has_above(node, levels, fact) == other.has_above(moved[node], levels, fact)
      and mine.is_inside(node, fact) == other.is_inside(moved[node], fact)
      and moved_to(mine.group_of(node, fact), moved) == other.group_of(moved[node], fact)
  }

  if mine.items[node].parent is some(parent) {
    ancestors_move(mine, other, moved, parent, max(levels - 1, 0), fact)
  }
}

proof fn contents_move(mine: Outline, other: Outline, moved: [Node], node: Node, fact: Fact) {
  require mine.is_reordered_as(other, moved) and node < moved.size
  claim fact is :position(_) or mine.contains(node, fact) == other.contains(moved[node], fact)

  prove every holder in 0..moved.size {
    mine.is_below(holder, node) == other.is_below(moved[holder], moved[node])
  }
}
