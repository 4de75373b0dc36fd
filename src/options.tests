test "the defaults are those in the README" {
  expect Options {} == Options { max_descriptions: 3, budget: 2_000, reach: 100 }
}
