// The features, trees and checks that several tests use. It isn't a .tests file, so that the
// scripts in test/ can import it too.
import landmark { Address, Feature, Match, Node, Tree }

pub fn tag(value: Str) -> Feature { :named("tag", value, 90) }

pub fn text(value: Str) -> Feature { :named("text", value, 70) }

pub fn id(value: Str) -> Feature { :named("id", value, 95) }

// The root is node 0, and its children are nodes 1 and 2.
pub fn two_children(first: [Feature], second: [Feature], on_root: [Feature] = []) -> Tree {
  var tree = Tree.new()
  tree.add(none, on_root)
  tree.add(0, first)
  tree.add(0, second)
  tree
}

pub fn twins(on_each: [Feature], on_root: [Feature] = []) -> Tree {
  two_children(on_each, on_each, on_root)
}

// Adds a row to a table. Its first cell has the item's features, and its second has a button.
pub fn add_row(edit tree: Tree, item: [Feature], on_row: [Feature] = []) {
  line = tree.add(0, on_row + [tag("tr")])
  tree.add(line, item + [tag("td")])
  tree.add(tree.add(line, [tag("td")]), [tag("button")])
}

pub fn table_of(items: [List<Feature>], on_rows: [Feature] = []) -> Tree {
  var tree = Tree.new()
  tree.add(none, [tag("table")])
  for item in items { add_row(edit tree, item, on_rows) }
  tree
}

// By default, this is the cart in README.md.
pub fn cart(items: [Str] = ["Tea", "Milk", "Jam"], on_rows: [Feature] = []) -> Tree {
  table_of(items.map(item => [text(item)]), on_rows)
}

// A table's rows are added one after another, with four nodes in each.
pub fn row(index: Size) -> Node { 1 + 4 * index }

pub fn button(index: Size) -> Node { row(index) + 3 }

// The two addresses that the button in Milk's row can get, by default and out of reach.
pub const in_milks_row = `tag="button", in the tag="tr" that contains text="Milk" (63)`
pub const by_position = `tag="button", 2 levels below position 1, inside tag="td" (1)`

// Whether the address finds the node, with the votes of all of its descriptions.
pub fn has_every_vote(tree: Tree, node: Node, address: Address) -> Bool {
  votes = address.descriptions.sum(each => each.weight)
  landmark.find(tree, address) == :found(Match { node, votes, out_of: votes })
}
