// Shortcuts from each node to one of its ancestors, which make a clue about a distant one quick to
// test.
part of tree

// A shortcut to the ancestor that's `levels` up.
type Jump { to: Node, levels: Size } where levels > 0

// A jump goes to the parent, or on from there by two more jumps.
spec fn is_jump_via(entries: [Entry], parent: Node, jump: Jump) -> Bool {
  if jump.levels == 1 { return jump.to == parent }
  first = entries.get(parent)?.jump else return false
  second = entries.get(first.to)?.jump else return false
  jump.to == second.to
    and second.to <= first.to <= parent
    and jump.levels == 1 + first.levels + second.levels
}

// Two jumps of the same length in a row merge into one, as the digits of a skew binary number do.
// Any ancestor is then a logarithmic number of steps away.
fn Tree.jump_from_child_of(self, parent: Node) -> Jump {
  if @entries[parent].jump is some(first)
      and @entries[first.to].jump is some(second)
      and first.levels == second.levels {
    return Jump { to: second.to, levels: 1 + first.levels + second.levels }
  }

  Jump { to: parent, levels: 1 }
}

// Returns the node that's `levels` above this one, or none if the tree doesn't go that high.
internal fn Tree.ancestor(self, node: Node, levels: Size) -> Node? {
  require node < @size()
  claim result == @above(node, levels)

  var at = node, left = levels
  while left > 0 {
    decreases left
    invariant at < @size() and @above(at, left) == @above(node, levels)

    if @entries[at].jump is some(jump) and jump.levels <= left {
      proof jump_is_a_shortcut(self, at, left)
      at = jump.to
      left -= jump.levels
    } else {
      at = try @parent(at)
      left -= 1
    }
  }

  at
}

proof fn jump_is_a_shortcut(tree: Tree, node: Node, levels: Int) {
  require node < tree.size()
  decreases node
  claim if tree.entries[node].jump is some(jump) and jump.levels <= levels {
    tree.above(node, levels) == tree.above(jump.to, levels - jump.levels)
  }

  if tree.entries[node].parent is some(parent) and tree.entries[parent].jump is some(first) {
    jump_is_a_shortcut(tree, parent, levels - 1)
    jump_is_a_shortcut(tree, first.to, levels - 1 - first.levels)
  }
}
