// Decides whether a saved address is still good, and replaces it if it isn't.
import ./address { Address, Description }
import ./clue { Clue, Fact }
import ./matching { fits, nodes_fitting }
import ./options { Options }
import ./rules {
  are_in_reach, are_independent, has_twin, is_good, mentions, singles_out, uses_position,
}
import ./search { describe }
import ./tree { Node, Tree }

// What's returned counts as made from this tree, so it isn't enough that the target still fits.
pub fn refresh(tree: Tree, target: Node, saved: Address, options: Options) -> Address {
  require target < tree.size()
  claim is_good(tree, target, result, options.reach)
  claim if is_good(tree, target, saved, options.reach) {
    result == saved
  } else {
    result == describe(tree, target, options)
  }

  is_sound = saved.descriptions.all(each => is_only_match(tree, target, each.clues))
    and not repeats_a_fact(saved.descriptions)
  if is_sound and not relies_on_position(saved) { return saved }

  // Position is a last resort, so it may stay only if describing can't do without it either.
  fresh = describe(tree, target, options)
  proof a_twin_needs_position(tree, target, options.reach, fresh.descriptions[0].clues)
  if is_sound and relies_on_position(fresh) { saved } else { fresh }
}

fn relies_on_position(address: Address) -> Bool {
  address.descriptions.any(each => each.clues.any(clue => clue.fact is :position(_)))
}

fn is_only_match(tree: Tree, target: Node, clues: [Clue]) -> Bool {
  claim if target < tree.size() { result == singles_out(tree, target, clues) }

  fitting = nodes_fitting(tree, clues)

  // Without this step, only the longer search finds the proof.
  prove every node in fitting { node < tree.size() and fits(tree, node, clues) }
  fitting.has(target) and fitting.all(node => node == target)
}

// Whether two descriptions rely on the same fact, as they can in an address that was edited by
// hand.
fn repeats_a_fact(descriptions: [Description]) -> Bool {
  claim result == not are_independent(descriptions)

  var used = Set<Fact>()
  for at, description in descriptions {
    // Nothing has been repeated so far, and `used` has just the facts that have been mentioned.
    invariant are_independent(descriptions[..at])
    invariant every fact: Fact {
      used.has(fact)
        == any earlier in descriptions[..at] { earlier.clues.any(clue => mentions(clue, fact)) }
    }

    facts = facts_in(description.clues)
    if facts.any(fact => used.has(fact)) { return true }
    used.extend(facts)
  }

  false
}

fn facts_in(clues: [Clue]) -> List<Fact> {
  claim every fact: Fact {
    result.has(fact) == any clue in clues { mentions(clue, fact) }
  }

  var facts = List<Fact>()
  for clue in clues {
    facts.push(clue.fact)
    if clue.place is :in_group(name, value) { facts.push(:named(name, value)) }
  }

  facts
}

proof fn a_twin_needs_position(tree: Tree, target: Node, reach: Int, clues: [Clue]) {
  require target < tree.size() and singles_out(tree, target, clues)
  require are_in_reach(tree, target, clues, reach)
  claim if has_twin(tree, target, reach) { uses_position(clues) }
}
