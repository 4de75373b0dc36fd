import random
import ./clue { Clue, Place }
import ./matching { nodes_fitting }

fn random_clue(edit rng: random.Rng) -> Clue {
  place: Place = match rng.below(6) {
    0 => :any_ancestor
    1 => :below
    2 => :in_group("is", "{rng.below(3)}")
    else => :up(rng.below(3))
  }

  Clue { place, fact: :named("is", "{rng.below(3)}") }
}

fn rated(tree: Tree, clue: Clue) -> RatedClue {
  RatedClue { clue: tree.to_id_clue(clue), stability: 90 }
}

fn random_tree(edit rng: random.Rng) -> Tree {
  var tree = Tree()
  for node in 0..rng.below(12) {
    parent = Node.of(rng.below(node + 1) - 1)
    tree.add(parent, List.filled_by(4, _ => :named("is", "{rng.below(3)}", 90)))
  }

  tree
}

test "however its clues come and go, a sieve agrees with testing them afresh" (seed: u32) {
  var rng = random.new(seed)
  tree = random_tree(edit rng)
  var sieve = Sieve(tree), clues = List<Clue>()
  for _ in 0..20 {
    at = rng.below(clues.size + 1)
    match rng.below(3) {
      0 if at < clues.size => expect sieve.remove(at) == rated(tree, clues.remove(at))
      1 => {
        clues.insert(at, random_clue(edit rng))
        sieve.insert(at, rated(tree, clues[at]))
      }
      else => {
        clues = clues[..at] + List.filled_by(rng.below(3), _ => random_clue(edit rng))
        sieve.change_to(clues.map(clue => rated(tree, clue)))
      }
    }

    expect sieve.clues == clues.map(clue => rated(tree, clue))
    for target in 0..tree.size() {
      rivals = nodes_fitting(tree, clues).filter(node => node != target)
      found = sieve.find_rival(target)
      expect if found is some(rival) { rivals.has(rival) } else { rivals.is_empty() }
    }
  }
}
