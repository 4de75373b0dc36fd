// Describes and refreshes nodes in trees of up to 200 nodes and 20,000 features. It fails if one
// call takes more time than README.md allows, or the whole run takes more memory.
import landmark { Address, Feature, Node, Tree }
import random
import unix
import /tests/helpers { has_every_vote, id }

const time_limit = 2s
const memory_limit = 500_000_000

fn word_features(from: Int, count: Size) -> List<Feature> {
  List.filled_by(count, at => Feature.named("word", "{from + at}", 70))
}

// The root has all of its children's words.
fn book(words_each: Size) -> Tree {
  var tree = Tree.new()
  tree.add(none, word_features(0, 99 * words_each))
  for child in 0..99 {
    tree.add(0, [id("{child}")] + word_features(child * words_each, words_each))
  }

  tree
}

// The second chapter repeats the first, apart from the ids.
fn two_chapters() -> Tree {
  var tree = Tree.new()
  tree.add(none, [])
  for _ in 0..2 {
    chapter = tree.add(0, word_features(0, 90 * 50))
    for paragraph in 0..90 {
      tree.add(chapter, [id("{tree.size()}")] + word_features(paragraph * 50, 50))
    }
  }

  tree
}

fn two_chains() -> Tree {
  var tree = Tree.new()
  tree.add(none, [])
  for _ in 0..2 {
    var end: Node = 0
    for depth in 0..99 { end = tree.add(end, word_features(depth * 100, 100)) }
  }

  tree
}

type Shape = flat | bushy | chain | two_chains | chain_and_leaves

fn parent_of(shape: Shape, node: Node, edit rng: random.Rng) -> Node? {
  if node == 0 { return none }
  match shape {
    :flat => 0
    :bushy => rng.below(node)
    :chain => node - 1
    :two_chains => if node == 100 { none } else { node - 1 }
    :chain_and_leaves => min(node, 100) - 1
  }
}

// How the features are shared out. With 8 on a node, no group clue may be left out.
type Spread = eight_each | even | heavy_roots | heavy_leaves

// Whether values are one to a node, shared with the node 100 later, or common all over the tree.
type Sharing = unique | paired | common

type Length = brief | ordinary | some_huge

fn drawn_tree(
  shape: Shape,
  spread: Spread,
  sharing: Sharing,
  length: Length,
  edit rng: random.Rng,
) -> Tree {
  var tree = Tree.new()
  for node in 0..200 {
    count = match spread {
      :even => 100
      :heavy_roots if node % 100 == 0 => 9_000
      :heavy_leaves if node % 100 == 99 => 9_000
      else => 8
    }

    features = List.filled_by(count, at => {
      number = match sharing {
        :unique => node * 10_000 + at
        :paired => node % 100 * 10_000 + at
        :common => 2 * at + if rng.below(20) == 0 { 1 } else { 0 }
      }

      size = match length {
        :brief => 0
        :some_huge if at == 0 and node % 10 == 0 => 1_000_000
        else => 1_000
      }

      Feature.named("word", "{number}".pad_start(size), 50 + rng.below(50))
    })

    tree.add(parent_of(shape, node, edit rng), features)
  }

  tree
}

// Returns the node's address, and panics if it's wrong or takes too much to make.
fn measured(name: Str, tree: Tree, node: Node) -> Address {
  started = Clock.monotonic()
  address = landmark.describe(tree, node)
  described = Clock.monotonic()
  refreshed = landmark.refresh(tree, node, address)
  time = max(described - started, Clock.monotonic() - described)
  :ok(_, _, memory) = Process.resource_usage() else panic("can't measure the memory")
  Console.print("{name}, node {node}: {time}, and {memory / 1_000_000} MB so far")
  _ = Stdout.flush()
  if time >= time_limit or memory >= memory_limit { panic("that's over the limit") }

  is_found = has_every_vote(tree, node, address)
  if not is_found or refreshed != address { panic("the address isn't good in its own tree") }
  address
}

fn main() -> u8 {
  // The smaller book comes first, so that a fault stops the test before it fills the machine.
  for words_each in [20, 70] {
    descriptions = measured("book", book(words_each), 99).descriptions
    if "{descriptions[0]}" != `id="98"` { return 1 }
    if descriptions.map(each => each.weight) != [95, 63, 63] { return 1 }
  }

  if "{measured("chapters", two_chapters(), 182).descriptions[0]}" != `id="182"` { return 1 }

  by_position = measured("chains", two_chains(), 198).descriptions[0]
  if not by_position.clues.any(clue => clue.fact is :position(_)) { return 1 }

  var rng = random.new(1)
  for shape in Shape.all {
    for spread in Spread.all {
      for sharing in Sharing.all {
        length = Length.all[rng.below(Length.all.size)]
        tree = drawn_tree(shape, spread, sharing, length, edit rng)
        name = "{shape.name}, {spread.name}, {sharing.name}, {length.name}"
        for node in [99, 199, rng.below(200)] { _ = measured(name, tree, node) }
      }
    }
  }

  0
}
