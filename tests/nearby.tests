// Nodes that are known by what they contain, or by what's beside them.
import json
import landmark { Address, Feature, Match, Node, Options, Outcome, Tree }
import ./helpers { add_row, button, by_position, cart, in_milks_row, row, table_of, tag, text }

fn found(node: Node, votes: Int, out_of: Int) -> Outcome { :found(Match { node, votes, out_of }) }

fn widened(take tree: Tree, parent: Node, cells: Size) -> Tree {
  for _ in 0..cells { tree.add(parent, [tag("td")]) }
  tree
}

test "a button is known by the text in its row, wherever the row goes" {
  address = json.decode<Address>(json.encode(landmark.describe(cart(), button(1))))
  expect "{address}" == in_milks_row
  expect landmark.find(cart(["Eggs", "Tea", "Milk", "Jam"]), address) == found(button(2), 63, 63)
  expect landmark.find(cart(["Milk", "Jam", "Tea"]), address) == found(button(0), 63, 63)
  expect landmark.find(cart(["Tea", "Jam"]), address) == :lost
  expect landmark.find(cart(["Tea", "Milk", "Jam", "Milk"]), address)
    == :ambiguous([button(1), button(3)])
}

test "a button is still found inside a new wrapper" {
  var later = cart(["Tea"])
  line = later.add(0, [tag("tr")])
  later.add(line, [tag("td"), text("Milk")])
  wrapped = later.add(later.add(later.add(line, [tag("td")]), [tag("span")]), [tag("button")])
  expect landmark.find(later, landmark.describe(cart(), button(1))) == found(wrapped, 63, 63)
}

test "a wrong button gets every vote if Milk moves to its row, and refreshing keeps the address" {
  var later = table_of([])
  line = later.add(0, [tag("tr")])
  for item in ["Tea", "Milk"] { later.add(line, [tag("td"), text(item)]) }
  teas_button = later.add(later.add(line, [tag("td")]), [tag("button")])
  add_row(edit later, [text("Jam")])

  address = landmark.describe(cart(), button(1))
  expect landmark.find(later, address) == found(teas_button, 63, 63)
  expect landmark.refresh(later, teas_button, address) == address
}

test "a row is known by the text that it contains" {
  address = landmark.describe(cart(), row(1))
  expect "{address}" == `tag="tr", contains text="Milk" (63)`
  expect landmark.find(cart(["Milk", "Jam", "Tea"]), address) == found(row(0), 63, 63)
}

test "a group that was in reach is still found once it has grown" {
  address = landmark.describe(cart(), button(1), Options { reach: 3 })
  expect "{address}" == in_milks_row
  expect landmark.find(widened(cart(), row(1), 500), address) == found(button(1), 63, 63)
}

test "position is used if the group is out of reach" {
  expect "{landmark.describe(cart(), button(1), Options { reach: each(2, 0) })}" == by_position
}

test "by default, a group may have 100 nodes below it" {
  expect "{landmark.describe(widened(cart(), row(1), 97), button(1))}" == in_milks_row
  expect "{landmark.describe(widened(cart(), row(1), 98), button(1))}" == by_position
}

fn word_features(count: Size) -> List<Feature> {
  List.filled_by(count, at => :named("word", "{at}", 10))
}

test "by default, a group and the nodes below it may have 808 named features" {
  // Each row has 5 to begin with. The words are on the rows, or in their first cells.
  on_rows = each(0, 400, 803)
  for extra in 0..2 {
    in_cells = [Feature.position(1)] + word_features(803 - on_rows + extra)
    tree = table_of([[text("Tea")] + in_cells, [text("Milk")] + in_cells], word_features(on_rows))
    first = landmark.describe(tree, button(1)).descriptions[0]
    expect "{first} ({first.weight})" == if extra == 0 { in_milks_row } else { by_position }
    expect "{landmark.describe(tree, button(1), Options { reach: 101 })}" == in_milks_row
    expect "{landmark.describe(tree, row(1))}" == `tag="tr", contains text="Milk" (63)`
  }
}

test "a feature counts toward that limit each time that it's listed" {
  (times, expected) = each((803, in_milks_row), (804, by_position))
  tree = cart(on_rows: List.filled(times, Feature.named("class", "x", 10)))
  expect "{landmark.describe(tree, button(1))}" == expected
}

test "a saved group clue still finds its node, and is kept, once the group has too many features" {
  address = landmark.describe(cart(), button(1))
  later = table_of([[text("Tea")], [text("Milk")]], on_rows: word_features(1_000))
  expect "{landmark.describe(later, button(1))}" == by_position
  expect landmark.find(later, address) == found(button(1), 63, 63)
  expect landmark.refresh(later, button(1), address) == address
}

test "a rival isn't ruled out because its own group is out of reach" {
  tree = widened(cart(["Milk", "Milk"]), row(1), 200)
  address = landmark.describe(tree, button(0))
  expect "{address}" == `tag="button", 2 levels below position 0, inside tag="td" (1)`
  expect landmark.find(tree, address) == found(button(0), 1, 1)
}

// City's input is the last node.
fn form(id: Str, is_wrapped: Bool = false) -> Tree {
  var tree = Tree.new()
  tree.add(none, [tag("div")])
  for label in ["Name", "City"] {
    field = tree.add(0, [tag("div")])
    tree.add(field, [tag("label"), text(label)])
    parent = if is_wrapped { tree.add(field, [tag("div")]) } else { field }
    tree.add(
      parent,
      if label == "City" { [tag("input"), :named("id", id, 10)] } else { [tag("input")] },
    )
  }

  tree
}

test "an input with a flimsy id is also known by the label beside it" {
  address = landmark.describe(form("r5"), 6)
  expect "{address}"
    == `tag="input", in the tag="div" that contains text="City" (63) | id="r5" (10)`
  expect "{landmark.describe(form("r5"), 6, Options { reach: 0 })}" == `id="r5" (10)`
  expect landmark.find(form("r9"), address) == found(6, 63, 73)
}

test "a new wrapper that has the group's feature becomes the group" {
  address = landmark.describe(form("r5"), 6)
  expect landmark.find(form("r5", is_wrapped: true), address) == found(8, 10, 73)
  expect landmark.find(form("r9", is_wrapped: true), address) == :lost
}

test "labels and inputs that share one parent still need positions" {
  var tree = Tree.new()
  tree.add(none, [tag("form")])
  for label in ["Name", "City"] {
    tree.add(0, [tag("label"), text(label)])
    tree.add(0, [tag("input")])
  }

  expect "{landmark.describe(tree, 4)}" == `position 3, tag="input", inside tag="form" (1)`
}

fn with_skus(milk: Str, on_rows: [Feature] = []) -> Tree {
  tea: List<Feature> = [text("Tea"), :named("sku", "t1", 95)]
  table_of([tea, [text("Milk"), :named("sku", milk, 95)]], on_rows)
}

const by_sku = `tag="button", in the tag="tr" that contains sku="m1" (81)`

test "a group clue uses up both of its features" {
  expect "{landmark.describe(with_skus("m1"), button(1))}" == by_sku
}

test "a group with a second feature can serve a second description" {
  class: List<Feature> = [:named("class", "row", 50)]
  address = landmark.describe(with_skus("m1", class), button(1))
  expect "{address}"
    == by_sku + ` | inside tag="td", in the class="row" that contains text="Milk" (45)`
  expect landmark.find(with_skus("m2", class), address) == found(button(1), 45, 126)
}

test "a description by position may have a new clue, but not as a guard" {
  var tree = cart(["Tea", "Milk"])
  for index in 0..2 { tree.add(button(index) - 1, [tag("button"), :position(100)]) }
  expect "{landmark.describe(tree, 10)}"
    == `position 1, tag="button", in the tag="tr" that contains text="Milk", inside tag="td" (63)`

  twins = cart(["Milk", "Milk"])
  expect "{landmark.describe(twins, row(1))}" == `tag="tr", position 1, inside tag="table" (1)`
}

// The package wrote this for Milk's button before it had these clues.
const saved_before: Text = `{"descriptions":[{"clues":[`
  + `{"place":{"up":0},"fact":{"named":["tag","button"]}},`
  + `{"place":{"up":2},"fact":{"position":1}},`
  + `{"place":"any_ancestor","fact":{"named":["tag","td"]}}],"weight":1}]}`

test "an older address votes as it did, and a reach of 0 writes the same one" {
  address = json.decode<Address>(saved_before)
  expect "{address}" == by_position
  expect landmark.find(cart(["Eggs", "Tea", "Milk", "Jam"]), address) == found(button(1), 1, 1)
  expect json.encode(landmark.describe(cart(), button(1), Options { reach: 0 })) == saved_before
}
