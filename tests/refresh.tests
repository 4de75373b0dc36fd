// A saved address is left alone while it's good, and replaced once it isn't.
import json
import landmark { Address, Clue, Description, Feature, Match, Node, Options, Place, Tree }
import sim
import tasks
import ./helpers { button, by_position, cart, id, in_milks_row, row, tag, text }

const back: Node = 1
const pay: Node = 2

fn checkout(on_pay: [Feature] = [text("Pay"), id("pay")]) -> Tree {
  var tree = Tree.new()
  tree.add(none, [tag("form")])
  tree.add(0, [tag("button"), text("Back")])
  tree.add(0, on_pay + [tag("button")])
  tree
}

fn saved_pay() -> Address { landmark.describe(checkout(), pay) }

fn with_name() -> Tree { checkout([text("Pay"), id("pay"), :named("name", "go", 85)]) }

fn with_new_id() -> Tree { checkout([text("Pay"), id("pay2")]) }

test "an address is kept although describing would now find more" {
  expect "{saved_pay()}" == `id="pay" (95) | text="Pay" (70)`
  expect "{landmark.describe(with_name(), pay)}"
    == `id="pay" (95) | name="go" (85) | text="Pay" (70)`

  file = json.encode(saved_pay())
  expect json.encode(landmark.refresh(with_name(), pay, json.decode<Address>(file))) == file
}

test "a kept address has its old weights, whatever the later ratings" {
  later = checkout([:named("text", "Pay", 40), id("pay")])
  expect landmark.refresh(later, pay, saved_pay()) == saved_pay()
}

test "a worn address is replaced, and then survives another change" {
  expect landmark.find(with_new_id(), saved_pay())
    == :found(Match { node: pay, votes: 70, out_of: 165 })

  refreshed = landmark.refresh(with_new_id(), pay, saved_pay())
  expect "{refreshed}" == `id="pay2" (95) | text="Pay" (70)`
  expect landmark.refresh(with_new_id(), pay, refreshed) == refreshed

  latest = checkout([text("Buy"), id("pay2")])
  expect landmark.find(latest, refreshed) == :found(Match { node: pay, votes: 95, out_of: 165 })
  expect landmark.find(latest, saved_pay()) == :lost
}

test "the options limit a new address, and not one that's kept" {
  options = each(Options { max_descriptions: 1 }, Options { budget: 0 })
  expect landmark.refresh(with_name(), pay, saved_pay(), options) == saved_pay()
  expect "{landmark.refresh(with_new_id(), pay, saved_pay(), options)}" == `id="pay2" (95)`
}

test "the user may pick another node" {
  expect "{landmark.refresh(checkout(), back, saved_pay())}" == `text="Back" (70)`
}

test "a node that isn't in the tree panics, as it does when describing" {
  sim.allow_panics(2)
  tree = each(checkout(), Tree.new())
  expect tasks.isolated(() => landmark.describe(tree, 3)) fails tasks.StopReport {
    reason: :panic,
    ..,
  }

  expect tasks.isolated(() => landmark.refresh(tree, 3, saved_pay())) fails tasks.StopReport {
    reason: :panic,
    ..,
  }
}

test "an address is replaced if another node now fits one of its descriptions" {
  var later = checkout()
  later.add(0, [tag("h1"), text("Pay")])
  expect "{landmark.refresh(later, pay, saved_pay())}"
    == `id="pay" (95) | tag="button", text="Pay" (70)`
}

test "an address is kept although its group has outgrown the reach" {
  saved = landmark.describe(cart(), button(1))
  expect "{saved}" == in_milks_row

  var later = cart(["Eggs", "Tea", "Milk", "Jam"])
  for _ in 0..500 { later.add(row(2), [tag("td")]) }
  expect "{landmark.describe(later, button(2))}"
    == `tag="button", 2 levels below position 2, inside tag="td" (1)`
  expect landmark.refresh(later, button(2), saved) == saved
}

test "a tie is settled by refreshing for the node that the user picks" {
  saved = landmark.describe(cart(), button(1))
  later = cart(["Tea", "Milk", "Jam", "Milk"])
  expect landmark.find(later, saved) == :ambiguous([button(1), button(3)])

  picked = button(each(1, 3))
  expect landmark.find(later, landmark.refresh(later, picked, saved))
    == :found(Match { node: picked, votes: 1, out_of: 1 })
}

// Each label is followed by its input.
fn form(labels: [Str] = ["Name", "City"], on_form: [Feature] = []) -> Tree {
  var tree = Tree.new()
  tree.add(none, on_form + [tag("form")])
  for label in labels {
    tree.add(0, [tag("label"), text(label)])
    tree.add(0, [tag("input")])
  }

  tree
}

test "an address by position is kept until its node moves" {
  saved = landmark.describe(form(), 4)
  expect "{saved}" == `position 3, tag="input", inside tag="form" (1)`

  with_id = form(on_form: [id("ship")])
  expect "{landmark.describe(with_id, 4)}" == `position 3, tag="input", inside id="ship" (1)`
  expect landmark.refresh(with_id, 4, saved) == saved
  expect "{landmark.refresh(form(["Title", "Name", "City"]), 6, saved)}"
    == `position 5, tag="input", inside tag="form" (1)`
}

test "an address by position is replaced once a name can single out its node" {
  var later = form(["Name"])
  later.add(0, [tag("label"), text("City")])
  later.add(0, [tag("input"), :named("id", "r5", 1)])
  saved = landmark.describe(form(), 4)
  expect "{landmark.refresh(later, 4, saved)}" == `id="r5" (1)`
  expect "{landmark.refresh(later, 4, saved, Options { budget: 0 })}" == `id="r5" (1)`
}

test "the refresh's own reach decides whether a position is still needed" {
  saved = landmark.describe(cart(), button(1), Options { reach: 0 })
  expect "{saved}" == by_position
  expect landmark.refresh(cart(), button(1), saved, Options { reach: 2 }) == saved
  expect "{landmark.refresh(cart(), button(1), saved, Options { reach: 3 })}" == in_milks_row
}

// Nodes with no features, each under the parent that's listed for it.
fn bare(parents: [Node?]) -> Tree {
  var tree = Tree.new()
  for parent in parents { tree.add(parent, []) }
  tree
}

test "an address by position is replaced once depth will do" {
  saved = landmark.describe(bare([none, 0, 0]), 1)
  expect "{saved}" == "position 0, child of position 0 (1)"
  expect "{landmark.refresh(bare([none, 0]), 1, saved)}" == "child of a root (1)"
}

test "an address by depth is kept although a name would now do" {
  saved = landmark.describe(bare([none, 0]), 1)
  var later = bare([none])
  later.add(0, [id("new")])
  expect landmark.refresh(later, 1, saved) == saved
}

fn clue(place: Place, name: Str, value: Str) -> Clue { Clue { place, fact: :named(name, value) } }

fn by_hand(descriptions: [List<Clue>]) -> Address {
  Address { descriptions: descriptions.map(clues => Description { clues, weight: 50 }) }
}

test "an address that was written by hand is kept, even if one description repeats itself" {
  by_id = clue(:up(0), "id", "pay")
  saved =
    by_hand([[clue(:any_ancestor, "tag", "form"), clue(:up(0), "text", "Pay")], [by_id, by_id]])
  expect landmark.refresh(checkout(), pay, saved) == saved
}

test "an address is replaced if two of its descriptions rely on the same feature" {
  by_id = clue(:up(0), "id", "pay")
  by_text = clue(:up(0), "text", "Pay")
  in_form = clue(:any_ancestor, "tag", "form")
  by_group = clue(:in_group("tag", "form"), "text", "Back")
  saved = each(
    by_hand([[by_id], [by_text], [by_id]]),
    by_hand([[by_id, in_form], [by_text, clue(:up(1), "tag", "form")]]),
    by_hand([[by_id, in_form], [by_text, by_group]]),
    by_hand([[by_id, by_group], [by_text, in_form]]),
  )

  expect landmark.find(checkout(), saved) is :found(winner) and winner.votes == winner.out_of
  expect landmark.refresh(checkout(), pay, saved) == saved_pay()
}
