// A name that only one node has isn't passed over for a costlier description.
import landmark { Feature, Options, Tree }
import ./helpers { has_every_vote, id }

// Row i is node i. Its flags are more stable than its name, but it takes many to single it out.
fn rows(has_ids: Bool = false) -> Tree {
  var tree = Tree.new()
  tree.add(none, [])
  for row in 1..=1_000 {
    var features: List<Feature> = [:named("name", "n{row}", 70)]
    for flag in 1..=40 {
      is_odd = (row + flag).pow(3) % 1_009 % 2 == 1
      features.push(:named("f{flag}", if is_odd { "yes" } else { "no" }, 90))
    }

    if has_ids { features.push(id("r{row}")) }
    tree.add(0, features)
  }

  tree
}

test "a row's first description is its name alone" {
  set_time_limit(120s)
  tree = rows()
  for row in 1..=1_000 {
    address = landmark.describe(tree, row)
    expect "{address}".starts_with(`name="n` + "{row}" + `" (70) | `)
    expect has_every_vote(tree, row, address)
  }
}

test "with no budget, a row's name is its whole address" {
  tree = rows()
  for row in 1..=1_000 {
    expect "{landmark.describe(tree, row, Options { budget: 0 })}" == `name="n` + "{row}" + `" (70)`
  }
}

test "a name isn't passed over in a later description either" {
  tree = rows(has_ids: true)
  address = landmark.describe(tree, 1)
  expect "{address}".starts_with(`id="r1" (95) | name="n1" (70) | f`)
  expect address.descriptions.map(each => each.weight) == [95, 70, 90]
  expect has_every_vote(tree, 1, address)
}
