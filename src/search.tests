import ./address { Description }
import ./clue { Clue, Place, Stability }
import ./tree { Feature }

fn named(place: Place, name: Str, value: Str) -> Clue { Clue { place, fact: :named(name, value) } }

fn first_clues(tree: Tree, node: Node) -> List<Clue> { describe(tree, node).descriptions[0].clues }

test "an ancestor tells like nodes apart" {
  var tree = Tree()
  for id in ["login", "search"] {
    form = tree.add(none, [:named("id", id, 100)])
    tree.add(form, [:named("kind", "button", 80)])
    tree.add(form, [:named("kind", "field", 80)])
  }

  clues: List<Clue> = [named(:up(0), "kind", "button"), named(:any_ancestor, "id", "login")]
  expect describe(tree, 1).descriptions == [Description { clues, weight: 80 }]
}

test "the flimsiest name is used before the best-rated position" {
  var tree = Tree()
  for label in ["a", "b"] { tree.add(none, [:position(100), :named("label", label, 1)]) }
  expect first_clues(tree, 1) == [named(:up(0), "label", "b")]
}

test "depth is used before position" {
  var tree = Tree()
  tree.add(none, [])
  tree.add(tree.add(none, [:position(100)]), [:position(100)])
  expect first_clues(tree, 2) == [Clue { place: :up(1), fact: :root }]
}

test "position tells twins apart" {
  var tree = Tree()
  for _ in 0..3 { tree.add(none, [:named("kind", "row", 90)]) }
  expect first_clues(tree, 1)
    == [Clue { place: :up(0), fact: :position(1) }, named(:up(0), "kind", "row")]
}

test "a position stays unique when another list grows as long" {
  var tree = Tree()
  cart = tree.add(none, [:named("id", "cart", 95)])
  wishes = tree.add(none, [:named("id", "wishes", 95)])
  for _ in 0..3 { tree.add(cart, [:named("kind", "row", 90)]) }
  clues = first_clues(tree, 4)

  for _ in 0..3 { tree.add(wishes, [:named("kind", "row", 90)]) }
  expect matching.nodes_fitting(tree, clues) == [4]
}

test "a position is guarded by the most stable name, even if it comes with a flimsier one" {
  var tree = Tree()
  for color in ["red", "blue"] {
    list = tree.add(none, [])
    for _ in 0..2 {
      tree.add(list, [:named("kind", "row", 90), :named("color", color, 40), :position(50)])
    }
  }

  expect first_clues(tree, 2).map(clue => "{clue}").sorted()
    == [`color="red"`, `kind="row"`, "position 1"]
}

test "a tree's only node still gets a clue" {
  var bare = Tree(), labeled = Tree()
  bare.add(none, [])
  labeled.add(none, [:named("title", "Home", 30), :named("kind", "page", 90)])
  expect first_clues(bare, 0) == [Clue { place: :up(0), fact: :root }]
  expect first_clues(labeled, 0) == [named(:up(0), "kind", "page")]
}

// Node 0 has the features a, b, c and so on, with these ratings. Each word is a rival's features.
fn lettered(ratings: [Stability], rivals: [Str]) -> Tree {
  var tree = Tree()
  for word in ["abcdefghi"[..ratings.size]] + rivals {
    tree.add(
      none,
      word.bytes.map(byte => Feature.named("has", "{Char(byte)}", ratings[byte - 'a'])),
    )
  }

  tree
}

fn letters_of(description: Description) -> Text {
  description.clues
    .map(clue => if clue.fact is :named(_, letter) { letter } else { "?" })
    .sorted()
    .join("")
}

fn spelled(tree: Tree, options: Options = Options {}) -> List<Text> {
  describe(tree, 0, options).descriptions.map(letters_of)
}

test "two stable clues beat a flimsy one, but not one that's nearly as stable" {
  expect spelled(lettered([90, 90, 50], ["a", "b"]))[0] == "ab"
  expect spelled(lettered([90, 90, 85], ["a", "b"]))[0] == "c"
}

test "of equally stable descriptions, the shortest wins" {
  expect spelled(lettered([100, 100, 100], ["a", "b"]))[0] == "c"
}

test "with no budget, the greedy description stands" {
  tree = lettered([90, 90, 85, 100], ["ad", "bd", "abc"])
  expect spelled(tree)[0] == "cd"
  expect spelled(tree, Options { budget: 0 }) == ["abd"]
}

test "with no budget, a name that only the node has is used if it's cheaper" {
  // Two letters rated 90 cost 24, as does one rated 81.
  expect spelled(lettered([90, 90, 82], ["a", "b"]), Options { budget: 0 }) == ["c"]
  expect spelled(lettered([90, 90, 81], ["a", "b"]), Options { budget: 0 }) == ["ab"]
}

test "descriptions share no feature, and come cheapest first" {
  tree = lettered([90, 90, 95, 40, 30], ["a", "b"])
  expect spelled(tree) == ["c", "ab", "d"]
  expect spelled(tree, Options { max_descriptions: 1 }) == ["c"]
  expect spelled(tree, Options { max_descriptions: Int.max_value() }) == ["c", "ab", "d", "e"]
}

test "a feature isn't used again at another level" {
  var tree = Tree()
  child = tree.add(tree.add(none, [:named("id", "menu", 100)]), [])
  clues: List<Clue> = [named(:any_ancestor, "id", "menu")]
  expect describe(tree, child).descriptions == [Description { clues, weight: 90 }]
}

test "every description but the first has to be paid for" {
  expect spelled(lettered([90, 80, 70], [""]), Options { budget: 0 }) == ["a"]
  expect spelled(lettered([90, 80, 70], [""]), Options { budget: 2 }) == ["a", "b"]
  expect spelled(lettered([90, 80, 70], [""]), Options { budget: 4 }) == ["a", "b", "c"]
}

test "making a description cheaper uses half of the budget, rounded up" {
  // Only a and i are needed. It takes one try to keep i, and another to drop each of b to h.
  tree = lettered([90; 9], ["abcdefgh", "i"])
  pool = pool_of(tree, 0, 100, :names)
  budget = each(1..=16)
  solutions = solutions_from(Start { tree, target: 0, pool, solution: pool }, Options { budget })
  expect solutions[0].size == 10 - (budget + 1) / 2
}

test "a description that's hard to make cheaper leaves budget for the next" {
  // Each rival lacks one of 30 pairs of features, so no budget could try all of the ways.
  var tree = Tree()
  for missing in -1..30 {
    numbers = List.filled_by(60, number => number).filter(number => number / 2 != missing)
    tree.add(none, numbers.map(number => :named("has", "{number}", 90)))
  }

  expect describe(tree, 0, Options { budget: 60 }).descriptions.size == 2
  expect describe(tree, 0, Options { budget: 59 }).descriptions.size == 1
}

test "two equal chains don't take a clue for each level" {
  var tree = Tree()
  for node in 0..400 {
    tree.add(if node % 200 == 0 { none } else { node - 1 }, [:named("kind", "sum", 85)])
  }

  expect describe(tree, 199, Options { budget: 0 }).descriptions[0].clues.size <= 30
}
