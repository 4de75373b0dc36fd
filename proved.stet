// The package's promises, stated of its public functions. This file is only here for its proofs.
import json
import ./landmark { Address, Clue, Node, Options, Outcome, Tree, describe, find, refresh }
import ./src/matching { fits }
import ./src/outline { Outline, order_is_ignored }
import ./src/rules {
  are_in_reach, are_independent, are_ordinary_names, has_twin, is_good, ordinary_names_will_do,
  singles_out, uses_position,
}
import ./src/vote { leads, votes_for }

// The spec's three rules come first. They speak of an `Outline`, which is just the parents and
// features that a caller gives to `Tree.add`, so they don't rely on how a tree is stored.
pub proof fn my_node_is_the_only_match(mine: Outline, node: Node, options: Options) {
  require node < mine.items.size

  claim if mine.tree() returns tree and describe(tree, node, options) returns address {
    every each in address.descriptions {
      every other in 0..mine.items.size { mine.matches(other, each.clues) == (other == node) }
    }
  }
}

pub proof fn my_positions_are_a_last_resort(
  mine: Outline,
  node: Node,
  options: Options,
  by_hand: [Clue],
) {
  require node < mine.items.size and not uses_position(by_hand)
  require every other in 0..mine.items.size { mine.matches(other, by_hand) == (other == node) }
  require every clue in by_hand { mine.is_in_reach(node, clue, options.reach) }

  claim if mine.tree() returns tree and describe(tree, node, options) returns address {
    every each in address.descriptions { not uses_position(each.clues) }
  }

  if mine.tree() returns tree { position_is_a_last_resort(tree, node, options, by_hand) }
}

pub proof fn my_tie_is_ambiguous(mine: Outline, address: Address, one: Node, other: Node) {
  spec most = mine.votes(one, address)

  require one < other < mine.items.size and mine.votes(other, address) == most > 0
  require every node in 0..mine.items.size { mine.votes(node, address) <= most }

  claim if mine.tree() returns tree and find(tree, address) returns outcome {
    outcome is :ambiguous(candidates) and every node: Node {
      candidates.has(node) == (node < mine.items.size and mine.votes(node, address) == most)
    }
  }

  if mine.tree() returns tree {
    prove every node in 0..mine.items.size {
      mine.votes(node, address) == votes_for(tree, node, address.descriptions)
    }

    prove leads(tree, one, address) and leads(tree, other, address)
  }
}

pub proof fn reordering_siblings_changes_no_match(
  mine: Outline,
  reordered: Outline,
  moved: [Node],
  clues: [Clue],
  node: Node,
) {
  require mine.is_reordered_as(reordered, moved) and node < moved.size and not uses_position(clues)

  claim if mine.tree() returns before and reordered.tree() returns after {
    fits(before, node, clues) == fits(after, moved[node], clues)
  }

  prove every clue in clues {
    mine.is_true(node, clue) == reordered.is_true(moved[node], clue)
  } by {
    order_is_ignored(mine, reordered, moved, node, clue)
  }
}

// The rest speak of any `Tree`.
pub proof fn descriptions_are_unique_and_independent(tree: Tree, node: Node, options: Options) {
  require node < tree.size()

  claim if describe(tree, node, options) returns address {
    (every each in address.descriptions { singles_out(tree, node, each.clues) })
      and are_independent(address.descriptions)
      and 1 <= address.descriptions.size <= options.max_descriptions
  }
}

// If anyone can write a unique description in reach and without positions, the address has none.
pub proof fn position_is_a_last_resort(tree: Tree, node: Node, options: Options, by_hand: [Clue]) {
  require node < tree.size()
  require singles_out(tree, node, by_hand) and not uses_position(by_hand)
  require are_in_reach(tree, node, by_hand, options.reach)

  claim if describe(tree, node, options) returns address {
    every each in address.descriptions { not uses_position(each.clues) }
  }

  // A twin would fit `by_hand` too.
  prove not has_twin(tree, node, options.reach)
}

// If anyone can write a unique description in reach from names of ordinary length, the address has
// no other kind of clue.
pub proof fn long_values_are_avoided(tree: Tree, node: Node, options: Options, by_hand: [Clue]) {
  require node < tree.size() and by_hand.size > 0
  require singles_out(tree, node, by_hand) and are_ordinary_names(by_hand)
  require are_in_reach(tree, node, by_hand, options.reach)

  claim if describe(tree, node, options) returns address {
    every each in address.descriptions { are_ordinary_names(each.clues) }
  }

  ordinary_names_will_do(tree, node, options.reach, by_hand)
}

pub proof fn a_tie_is_never_broken(tree: Tree, address: Address, one: Node, other: Node) {
  require one < other < tree.size()
  require leads(tree, one, address) and leads(tree, other, address)

  claim find(tree, address) is :ambiguous(candidates)
    and candidates.has(one)
    and candidates.has(other)
}

pub proof fn a_match_outvotes_every_other_node(tree: Tree, address: Address, other: Node) {
  require other < tree.size()

  claim if find(tree, address) is :found(winner) and winner.node != other {
    winner.votes > votes_for(tree, other, address.descriptions)
  }
}

// However the rest of the tree changes, no other node takes the place of one that still fits.
pub proof fn an_intact_node_is_never_passed_over(tree: Tree, address: Address, node: Node) {
  require node < tree.size()
  require every each in address.descriptions { fits(tree, node, each.clues) }

  claim match find(tree, address) {
    :found(winner) => winner.node == node
    :ambiguous(candidates) => candidates.has(node)
    :lost => false
  }

  prove leads(tree, node, address)
}

pub fn an_unchanged_tree_gives_the_node_back(tree: Tree, node: Node, options: Options) -> Outcome {
  require node < tree.size()
  claim result is :found(winner) and winner.node == node and winner.votes == winner.out_of

  address = describe(tree, node, options)
  proof unique_descriptions_agree(tree, node, address)
  outcome = find(tree, address)
  prove if outcome is :ambiguous(tied) {
    tied[0] < tied[1] and leads(tree, tied[0], address) and leads(tree, tied[1], address)
  }

  outcome
}

proof fn unique_descriptions_agree(tree: Tree, node: Node, address: Address) {
  require node < tree.size()
  require every each in address.descriptions { singles_out(tree, node, each.clues) }

  claim every other in 0..tree.size() { leads(tree, other, address) == (other == node) }
  claim votes_for(tree, node, address.descriptions) == address.descriptions.sum(each => each.weight)
}

pub proof fn a_saved_address_reads_back(address: Address) {
  claim json.try_decode<Address>(json.encode(address)) == address
}

pub proof fn just_a_good_address_is_kept(tree: Tree, node: Node, saved: Address, options: Options) {
  require node < tree.size()

  claim refresh(tree, node, saved, options)
    == if is_good(tree, node, saved, options.reach) { saved } else { describe(tree, node, options) }
}

pub proof fn refreshing_again_changes_nothing(
  tree: Tree,
  node: Node,
  saved: Address,
  options: Options,
) {
  require node < tree.size()

  claim if refresh(tree, node, saved, options) returns address {
    refresh(tree, node, address, options) == address
  }
}

// Whatever was saved, the result obeys the rules for an address that's made from the later tree.
pub proof fn a_refreshed_address_is_unique_and_independent(
  tree: Tree,
  node: Node,
  saved: Address,
  options: Options,
) {
  require node < tree.size()

  claim if refresh(tree, node, saved, options) returns address {
    (every each in address.descriptions { singles_out(tree, node, each.clues) })
      and are_independent(address.descriptions)
  }
}

pub proof fn a_refreshed_position_is_a_last_resort(
  tree: Tree,
  node: Node,
  saved: Address,
  options: Options,
  by_hand: [Clue],
) {
  require node < tree.size()
  require singles_out(tree, node, by_hand) and not uses_position(by_hand)
  require are_in_reach(tree, node, by_hand, options.reach)

  claim if refresh(tree, node, saved, options) returns address {
    every each in address.descriptions { not uses_position(each.clues) }
  }

  prove not has_twin(tree, node, options.reach)
}

// The harm would be to save an address that leads to a tie, or to some other node.
pub fn a_refreshed_address_gives_the_node_back(
  tree: Tree,
  node: Node,
  saved: Address,
  options: Options,
) -> Outcome {
  require node < tree.size()
  claim result is :found(winner) and winner.node == node and winner.votes == winner.out_of

  address = refresh(tree, node, saved, options)
  proof unique_descriptions_agree(tree, node, address)
  outcome = find(tree, address)
  prove if outcome is :ambiguous(tied) {
    tied[0] < tied[1] and leads(tree, tied[0], address) and leads(tree, tied[1], address)
  }

  outcome
}
