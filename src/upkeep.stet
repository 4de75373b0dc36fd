// Decides whether a saved address is still good, and replaces it if it isn't.
import ./address { Address, Description }
import ./clue { Clue, Fact }
import ./matching { nodes_fitting }
import ./search { Options, describe }
import ./tree { Node, Tree }

// What's returned counts as made from this tree, so an address is kept only if it meets the rules
// that a new one would.
pub fn refresh(tree: Tree, target: Node, saved: Address, options: Options) -> Address {
  require target < tree.size()

  is_sound = saved.descriptions.all(each => is_only_match(tree, target, each.clues))
    and not repeats_a_fact(saved.descriptions)
  if is_sound and not relies_on_position(saved) { return saved }

  // Position is a last resort, so it may stay only if describing can't do without it either.
  fresh = describe(tree, target, options)
  if is_sound and relies_on_position(fresh) { saved } else { fresh }
}

fn relies_on_position(address: Address) -> Bool {
  address.descriptions.any(each => each.clues.any(clue => clue.fact is :position(_)))
}

fn is_only_match(tree: Tree, target: Node, clues: [Clue]) -> Bool {
  fitting = nodes_fitting(tree, clues)
  fitting.has(target) and fitting.all(node => node == target)
}

// Whether two descriptions rely on the same fact, as they can in an address that was edited by
// hand.
fn repeats_a_fact(descriptions: [Description]) -> Bool {
  var used = Set<Fact>()
  for description in descriptions {
    facts = facts_in(description.clues)
    if facts.any(fact => used.has(fact)) { return true }
    used.extend(facts)
  }

  false
}

fn facts_in(clues: [Clue]) -> List<Fact> {
  var facts = List<Fact>()
  for clue in clues {
    facts.push(clue.fact)
    if clue.place is :in_group(name, value) { facts.push(:named(name, value)) }
  }

  facts
}
