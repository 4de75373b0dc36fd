// Writes a short address that singles out one node of any tree, favoring features that are likely
// to last, and finds that node again in a later version of the tree.

pub module

import ./src/address
import ./src/cheapest
import ./src/clue
import ./src/matching
import ./src/nearby
import ./src/options
import ./src/search
import ./src/sieve
import ./src/tree
import ./src/upkeep
import ./src/vote

pub type Tree = tree.Tree
pub type Node = tree.Node
pub type Feature = tree.Feature
pub type Stability = clue.Stability

pub type Address = address.Address
pub type Description = address.Description
pub type Clue = clue.Clue
pub type Place = clue.Place
pub type Fact = clue.Fact

pub type Options = options.Options
pub type Count = options.Count
pub type Reach = nearby.Reach
pub type Outcome = vote.Outcome
pub type Match = vote.Match

// Returns an address for a node. Each of its descriptions matches that node and no other.
pub fn describe(original: Tree, node: Node, options: Options = Options {}) -> Address {
  require node < original.size()
  claim terminates
  claim never panics

  // There's one free description, by the quick way. All other searching is one call of
  // `solutions_from`, which has the caller's budget and is proved to keep to it.
  claim search.first_solution.calls.size == 1 and search.solutions_from.calls.size == 1
  claim before search.solutions_from(options: passed) { passed == options }
  claim never uses sieve.Sieve.find_rival except [search.first_solution, search.solutions_from]
  claim never uses cheapest.improve except [search.solutions_from]
  claim never uses matching.nodes_fitting
  claim never uses tree.Tree.flags except [matching.clue_flags]

  search.describe(original, node, options)
}

// Lets an address's descriptions vote on which node of a tree it refers to.
pub fn find(later: Tree, saved: Address) -> Outcome {
  claim terminates
  claim never panics

  vote.find(later, saved)
}

// Returns the address to save for a node of a later tree. That's the saved one if it's still good,
// and otherwise what `describe` gives.
pub fn refresh(later: Tree, node: Node, saved: Address, options: Options = Options {}) -> Address {
  require node < later.size()
  claim terminates
  claim never panics

  // The only search is one call of `describe`, with the caller's options, so the budget holds.
  claim search.describe.calls.size <= 1
  claim before search.describe(options: passed) { passed == options }
  claim never uses sieve.Sieve.find_rival except [search.describe]

  upkeep.refresh(later, node, saved, options)
}
