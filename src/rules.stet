// What the rules for an address mean. Describing, refreshing and proved.stet make their claims in
// these terms, and none of it runs.
import ./address { Address, Description }
import ./clue { Clue, Fact }
import ./ids { IdClue }
import ./matching { fits, holds }
import ./nearby { is_in_reach }
import ./tree { Node, Tree }
import ./vocabulary { Vocabulary, allows, is_ordinary_name }

// The rules that always hold of an address, in the tree that it was made from.
pub spec fn is_good(tree: Tree, target: Node, address: Address, reach: Int) -> Bool {
  (every each in address.descriptions { singles_out(tree, target, each.clues) })
    and are_independent(address.descriptions)
    and every each in address.descriptions {
      if uses_position(each.clues) { has_twin(tree, target, reach) }
    }
}

pub spec fn singles_out(tree: Tree, target: Node, clues: [Clue]) -> Bool {
  every node in 0..tree.size() { fits(tree, node, clues) == (node == target) }
}

pub spec fn are_independent(descriptions: [Description]) -> Bool {
  every i in 0..descriptions.size {
    every j in 0..i {
      every clue in descriptions[i].clues { not overlaps(descriptions[j], clue) }
    }
  }
}

// Whether a description relies on any of the facts that a clue does.
spec fn overlaps(description: Description, clue: Clue) -> Bool {
  any other in description.clues {
    mentions(other, clue.fact)
      or (clue.place is :in_group(name, value) and mentions(other, :named(name, value)))
  }
}

pub spec fn mentions(clue: Clue, fact: Fact) -> Bool {
  clue.fact == fact or (clue.place is :in_group(name, value) and fact == :named(name, value))
}

pub spec fn are_in_reach(tree: Tree, target: Node, clues: [Clue], reach: Int) -> Bool {
  every clue in clues { is_in_reach(tree, target, tree.to_id_clue(clue), reach) }
}

pub spec fn is_usable(tree: Tree, target: Node, clue: IdClue, reach: Int) -> Bool {
  holds(tree, target, clue) and is_in_reach(tree, target, clue, reach)
}

pub spec fn uses_position(clues: [Clue]) -> Bool {
  any clue in clues { clue.fact is :position(_) }
}

// Whether all that the reach lets us say of the target, apart from positions, is true of another
// node too.
pub spec fn has_twin(tree: Tree, target: Node, reach: Int) -> Bool {
  has_twin_in(tree, target, reach, :depth)
}

// The same, for the clues of any vocabulary.
pub spec fn has_twin_in(tree: Tree, target: Node, reach: Int, vocabulary: Vocabulary) -> Bool {
  any twin in 0..tree.size() {
    twin != target and every clue: IdClue {
      if allows(tree, vocabulary, clue) and is_usable(tree, target, clue, reach) {
        holds(tree, twin, clue)
      }
    }
  }
}

// This repeats the limit as a bare number, so that a slip in the code's constant fails the proof.
pub spec fn are_ordinary_names(clues: [Clue]) -> Bool {
  every clue in clues {
    clue.fact is :named(_, value)
      and value.size <= 1_000
      and if clue.place is :in_group(_, group_value) { group_value.size <= 1_000 }
  }
}

// Whether the ordinary names in reach are all true of another node too, or there are none.
pub spec fn lacks_ordinary_names(tree: Tree, target: Node, reach: Int) -> Bool {
  has_twin_in(tree, target, reach, :ordinary_names) or every clue: IdClue {
    not (is_ordinary_name(tree, clue) and is_usable(tree, target, clue, reach))
  }
}

pub proof fn ordinary_names_will_do(tree: Tree, target: Node, reach: Int, clues: [Clue]) {
  require target < tree.size() and clues.size > 0 and are_ordinary_names(clues)
  require singles_out(tree, target, clues) and are_in_reach(tree, target, clues, reach)
  claim not lacks_ordinary_names(tree, target, reach)

  prove every clue in clues {
    is_ordinary_name(tree, tree.to_id_clue(clue))
      and is_usable(tree, target, tree.to_id_clue(clue), reach)
  }
}
