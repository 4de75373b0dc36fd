// What a caller can choose about describing a node.
import ./nearby { Reach }

pub type Count = Int where it >= 1

pub data Options {
  max_descriptions: Count = 3,

  // How many sets of clues the search may try, once it has a first description.
  budget: Size = 2_000,

  // A clue may say what a node or its group contains only if at most this many nodes are below it.
  // A group and those nodes may also have no more than 8 × (reach + 1) named features in all.
  reach: Reach = 100,
}
