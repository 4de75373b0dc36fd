// Follows the nodes of generated pages through a redesign, to see that addresses really do last.
import landmark { Feature, Node, Options, Stability, Tree }
import random

data Attribute { name: Text, value: Int, choices: Int, stability: Stability }
data Element { parent: Size?, attributes: List<Attribute> }

fn random_page(edit rng: random.Rng) -> List<Element> {
  // Each has a name, a number of values, a stability and the percentage of elements that have it.
  kinds: List<(Text, Int, Stability, Int)> = [
    ("tag", 12, 95, 100),
    ("id", 1_000_000, 90, 20),
    ("text", 300, 80, 70),
    ("class", 40, 60, 80),
  ]

  var page = List<Element>()
  for node in 0..150 {
    var attributes = List<Attribute>()
    for (name, choices, stability, share) in kinds {
      if rng.below(100) < share {
        attributes.push(Attribute { name, value: rng.below(choices), choices, stability })
      }
    }

    page.push(Element { parent: if node == 0 { none } else { rng.below(node) }, attributes })
  }

  page
}

fn features(attributes: [Attribute]) -> List<Feature> {
  attributes.map(each => Feature.named(each.name, "{each.value}", each.stability))
}

// Changes each attribute as often as its rating says, wraps a tenth of the elements and deletes a
// twentieth. It also returns where each element went.
fn redesigned(page: [Element], edit rng: random.Rng) -> (Tree, List<Node?>) {
  var tree = Tree.new(), moved = List<Node?>(), adopters = List<Node?>()
  for element in page {
    var parent = if element.parent is some(node) { adopters[node] } else { none }
    if rng.below(20) == 0 {
      moved.push(none)
      adopters.push(parent)
      continue
    }

    var attributes = copy element.attributes
    for edit attribute in attributes {
      if rng.below(100) >= attribute.stability { attribute.value = rng.below(attribute.choices) }
    }

    if rng.below(10) == 0 { parent = tree.add(parent, [:named("tag", "0", 95)]) }
    node = tree.add(parent, features(attributes))
    moved.push(node)
    adopters.push(node)
  }

  (tree, moved)
}

data Score { right: Int = 0, wrong: Int = 0, ambiguous: Int = 0, lost: Int = 0 }

// Counts a match as lost unless it has more than `percent` of the votes.
fn score(options: Options, percent: Int = 0) -> Score {
  var rng = random.new(7), total = Score {}
  for _ in 0..4 {
    page = random_page(edit rng)
    var before = Tree.new()
    for element in page { before.add(element.parent, features(element.attributes)) }
    (after, moved) = redesigned(page, edit rng)
    for node, expected in moved {
      match landmark.find(after, landmark.describe(before, node, options)) {
        :found(winner) if winner.votes * 100 <= winner.out_of * percent => total.lost += 1
        :found(winner) if winner.node == expected => total.right += 1
        :found(_) => total.wrong += 1
        :ambiguous(_) => total.ambiguous += 1
        :lost => total.lost += 1
      }
    }
  }

  total
}

test "most of 600 nodes are found again, and more than by one description" {
  several = score(Options {})
  expect several.right >= 480
  expect several.right >= score(Options { max_descriptions: 1 }).right + 60
}

test "the outcomes are those in the README" {
  expect score(Options { max_descriptions: 1 })
    == Score { right: 402, wrong: 17, ambiguous: 54, lost: 127 }
  expect score(Options {}) == Score { right: 507, wrong: 22, ambiguous: 22, lost: 49 }
  expect score(Options {}, percent: 50) == Score { right: 452, wrong: 3, ambiguous: 22, lost: 123 }
  expect score(Options { reach: 0 }) == Score { right: 492, wrong: 16, ambiguous: 22, lost: 70 }
}

test "asking for a majority of the votes avoids most wrong matches" {
  expect score(Options {}, percent: 50).wrong * 2 < score(Options {}).wrong
}
