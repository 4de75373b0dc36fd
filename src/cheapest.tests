import ./ids { IdClue }

fn numbers_below(count: Size) -> List<Size> { List.filled_by(count, number => number) }

// Makes a node for each list, with a feature for each of its numbers.
fn numbered(nodes: [List<Size>]) -> Tree {
  var tree = Tree()
  for numbers in nodes {
    tree.add(none, numbers.map(number => :named("has", "{number}", 90)))
  }

  tree
}

// In each tree here, node 0 has all of the numbers in order, so each is its own feature's id.
fn clue_for(number: Size) -> RatedClue {
  RatedClue { clue: IdClue { place: :up(0), fact: :named(number) }, stability: 90 }
}

test "each attempt to drop a clue costs a try" {
  tree = numbered([numbers_below(11), numbers_below(10), [10]])
  pool = numbers_below(11).map(clue_for)
  given = each(1..=10)
  var tries: Size = given

  // The first try shows that the last clue is needed, and each of the others drops one.
  expect improve(tree, 0, pool, pool, edit tries) == pool[..11 - given] + [pool[10]]
  expect tries == 0
}

test "a search with no end in sight stops when its tries run out" {
  // Node 0 has 30 pairs of features. Each rival lacks one pair, so there are 2^30 equal answers.
  all = numbers_below(60)
  rivals = numbers_below(30).map(pair => all.filter(number => number / 2 != pair))
  start = numbers_below(30).map(pair => clue_for(2 * pair))
  var tries: Size = each(0, 31, 100, 1_000)
  expect improve(numbered([all] + rivals), 0, all.map(clue_for), start, edit tries) == start
  expect tries == 0
}

test "a clue's cost follows from its stability, and a description's is their sum" {
  stability = each(1..=100)
  rated = RatedClue { ..clue_for(0), stability }
  expect cost([rated]) == 10_000 / stability - 99
  expect cost([rated, clue_for(1)]) == cost([rated]) + 12
}

test "the rival that's dealt with first is the costliest of those that are left" {
  rivals = [
    Rival { ruled_out_by: [true, true, false, false], cheapest: 0 },
    Rival { ruled_out_by: [false, false, true, false], cheapest: 2 },
    Rival { ruled_out_by: [false, true, false, true], cheapest: 1 },
  ]

  expect hardest_rival(rivals, []) == 1
  expect hardest_rival(rivals, [2]) == 2
  expect hardest_rival(rivals, [2, 3]) == 0
  expect hardest_rival(rivals, [1, 2]) is none
}
