// A feature whose value is over 1,000 bytes stays out of an address, if other names will do.
import json
import landmark { Address, Feature, Match, Node, Options, Stability, Tree }
import ./helpers {
  button, cart, has_every_vote, id, in_milks_row, table_of, text, twins, two_children,
}

fn img() -> Feature { :named("tag", "img", 80) }

fn src(value: Str, stability: Stability) -> Feature { :named("src", value, stability) }

fn logo(value: Str) -> Tree { two_children([img(), id("logo"), src(value, 70)], [img()]) }

// The node's address in words, which has to find it with all of the votes.
fn address_text(tree: Tree, node: Node, options: Options = Options {}) -> Text {
  address = landmark.describe(tree, node, options)
  expect has_every_vote(tree, node, address)
  "{address}"
}

test "a long value is left out, even if that leaves one description" {
  expect address_text(logo("A".repeat(each(1_001, 1_000_000))), 1) == `id="logo" (95)`
}

test "a value of 1,000 bytes isn't long" {
  value = each("A".repeat(1_000), "é".repeat(500))
  expect address_text(logo(value), 1) == `id="logo" (95) | src="` + value + `" (70)`
  expect address_text(logo(value + "A"), 1) == `id="logo" (95)`
}

test "a feature's name doesn't make it long" {
  name = "n".repeat(2_000)
  tree = two_children([img(), id("logo"), :named(name, "x", 70)], [img()])
  expect address_text(tree, 1) == `id="logo" (95) | ` + name + `="x" (70)`
}

test "a group clue has a long value only if no other name will do" {
  (a, b, c) = ("A".repeat(1_001), "B".repeat(1_001), "C".repeat(1_001))
  expect address_text(cart([a, b, c]), button(1)) == in_milks_row.replace("Milk", b)

  with_sku = table_of([[text(a)], [text(b), :named("sku", "m1", 40)], [text(c)]])
  expect address_text(with_sku, button(1))
    == `tag="button", in the tag="tr" that contains sku="m1" (36)`
}

test "a long value is used ahead of position" {
  (first, second) = ("A".repeat(1_000_000), "B".repeat(1_000_000))
  tree = two_children([img(), src(first, 90)], [img(), src(second, 90)])
  expect address_text(tree, 2) == `src="` + second + `" (90)`
}

test "the guard is the most stable name that isn't long" {
  image = [img(), src("A".repeat(1_000_000), 90)]
  expect address_text(twins(image), 2) == `position 1, tag="img" (1)`
}

test "a long name that the search needs doesn't stand in for a guard" {
  var tree = Tree.new()
  for letter in ["A", "B"] {
    list = tree.add(none, [])
    for _ in 0..2 {
      tree.add(list, [:named("tag", "img", 50), src(letter.repeat(1_001), 50), :position(90)])
    }
  }

  expect address_text(tree, 5) == `position 1, src="` + "B".repeat(1_001) + `", tag="img" (50)`
}

test "an ancestor's long value is no guard either" {
  on_root = [src("A".repeat(1_001), 100), :named("id", "page", 60)]
  expect address_text(twins([], on_root), 2) == `position 1, inside id="page" (1)`
}

test "an address that was saved with a long value still reads, votes and is kept" {
  value = "A".repeat(1_000_000)
  file = `{"descriptions":[`
    + `{"clues":[{"place":{"up":0},"fact":{"named":["id","logo"]}}],"weight":95},`
    + `{"clues":[{"place":{"up":0},"fact":{"named":["src","`
    + value
    + `"]}}],"weight":70}]}`

  saved = json.decode<Address>(file)
  expect json.encode(saved) == file
  expect landmark.find(logo(value), saved) == :found(Match { node: 1, votes: 165, out_of: 165 })
  expect landmark.refresh(logo(value), 1, saved) == saved
}
