import random
import ./clue { Clue, Place }
import ./matching { nodes_fitting }

// Every clue about four features, which looks no more than two levels up.
fn all_clues() -> List<Clue> {
  values: List<Text> = ["0", "1", "2", "3"]
  near: List<Place> = [:up(0), :up(1), :up(2), :any_ancestor, :below]
  (near + values.map(value => Place.in_group("is", value))).flat_map(place => {
    values.map(value => Clue { place, fact: :named("is", value) })
  })
}

test "a checklist agrees with testing each clue against the whole tree" (seed: u32) {
  var rng = random.new(seed), tree = Tree(), clues = all_clues()
  for node in 0..1 + rng.below(16) {
    parent = Node.of(node - 1 - rng.below(1 + min(node, 4)))
    tree.add(parent, List.filled_by(rng.below(3), _ => :named("is", "{rng.below(4)}", 90)))
  }

  rng.shuffle(edit clues)
  clues.truncate(rng.below(clues.size + 1))
  fitting = clues.map(clue => nodes_fitting(tree, [clue]))
  pool = clues.map(clue => RatedClue { clue: tree.to_id_clue(clue), stability: 90 })
  checklist = Checklist(tree, pool)
  for node in 0..tree.size() {
    profile = checklist.profile(node)
    for at, nodes in fitting { expect profile.passes(at) == nodes.has(node) }
  }
}
