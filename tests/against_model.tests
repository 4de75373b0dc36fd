// Compares the package with the model in model.tests, on random trees.
import landmark { Address, Fact, Options, Place }
import random
import ./generators {
  edited, random_nodes, random_options, random_reach, reordered, tree_of, with_own_names,
}
import ./helpers { has_every_vote }
import ./model {
  Verdict, choices, clues_of, cores, election, facts_in, guards, has_cheaper, in_reach, is_long,
  is_name, is_position, is_unique, matched, price, usable, verdict, world_of,
}

test "every node gets unique, independent descriptions, with position only if it's needed" (
  seed: u32,
) {
  var rng = random.new(seed)
  nodes = random_nodes(edit rng, 1 + rng.below(14))
  tree = tree_of(nodes)
  world = world_of(nodes)
  for node in 0..nodes.size {
    reach = random_reach(edit rng)
    allowed = clues_of(in_reach(nodes, node, reach))
    needs_position = matched(world, allowed.filter(clue => not is_position(clue))).size > 1
    for budget in [0, 1 + rng.below(12), 200] {
      var used = List<Fact>()
      for description in landmark.describe(tree, node, Options { budget, reach }).descriptions {
        expect matched(world, description.clues) == [node]
        expect description.clues.any(is_position) == needs_position
        expect description.clues.all(clue => allowed.has(clue))
        expect not description.clues.flat_map(facts_in).any(fact => used.has(fact))
        used += description.clues.flat_map(facts_in)
      }
    }
  }
}

test "with enough budget, each description is the cheapest that's left, until none is" (seed: u32) {
  var rng = random.new(seed)
  nodes = random_nodes(edit rng, 1 + rng.below(14))
  world = world_of(nodes)
  for node in 0..nodes.size {
    reach = random_reach(edit rng)
    options = Options { max_descriptions: 1 + rng.below(5), budget: 1_000_000, reach }
    address = landmark.describe(tree_of(nodes), node, options)
    (made, left) = choices(address, usable(nodes, world, node, reach))
    expect made.size == options.max_descriptions or not is_unique(world, left)
    for choice in made {
      expect cores(choice).any(core => {
        // The last part checks the model, which has to find the description itself.
        is_unique(world, core)
          and not has_cheaper(world, choice.pool, core.sum(price))
          and has_cheaper(world, choice.pool, core.sum(price) + 1)
      })
    }
  }
}

test "on any budget, shape is used only if names won't do, and then it's guarded" (seed: u32) {
  var rng = random.new(seed)
  nodes = random_nodes(edit rng, 1 + rng.below(14))
  world = world_of(nodes)
  for node in 0..nodes.size {
    for budget in [0, 1 + rng.below(12), 200] {
      reach = random_reach(edit rng)
      address = landmark.describe(tree_of(nodes), node, Options { budget, reach })
      (made, _) = choices(address, usable(nodes, world, node, reach))
      for choice in made.filter(choice => not clues_of(choice.used).all(is_name)) {
        for place in [Place.up(0), Place.any_ancestor] {
          best = guards(choice.pool, place)
          expect best.is_empty() or best.any(guard => choice.used.has(guard))
        }
      }
    }
  }
}

test "on any budget, a long feature is mentioned only if the other names won't do" (seed: u32) {
  var rng = random.new(seed)
  nodes = random_nodes(edit rng, 1 + rng.below(14))
  world = world_of(nodes)
  for node in 0..nodes.size {
    reach = random_reach(edit rng)
    ordinary =
      in_reach(nodes, node, reach).filter(truth => is_name(truth.clue) and not is_long(truth.clue))
    if not is_unique(world, ordinary) { continue }
    for budget in [0, 1 + rng.below(12), 200] {
      address = landmark.describe(tree_of(nodes), node, Options { budget, reach })
      expect not address.descriptions.any(each => each.clues.any(is_long))
    }
  }
}

test "on any budget, no description costs more than an unused name that only its node has" (
  seed: u32,
) {
  var rng = random.new(seed)
  nodes = with_own_names(random_nodes(edit rng, 1 + rng.below(14)), edit rng)
  world = world_of(nodes)
  for node in 0..nodes.size {
    for budget in [0, 1 + rng.below(12), 200] {
      reach = random_reach(edit rng)
      address = landmark.describe(tree_of(nodes), node, Options { budget, reach })
      (made, _) = choices(address, usable(nodes, world, node, reach))
      for choice in made {
        for own in choice.pool.filter(truth => truth.clue.place == :up(0) and is_name(truth.clue)) {
          expect not is_unique(world, [own]) or choice.used.sum(price) <= price(own)
        }
      }
    }
  }
}

test "the vote on a changed tree agrees with a count by hand" (seed: u32) {
  var rng = random.new(seed)
  nodes = random_nodes(edit rng, 1 + rng.below(14))
  var later = random_nodes(edit rng, rng.below(20))
  for node in 0..min(nodes.size, later.size) {
    if rng.below(4) > 0 { later[node] = nodes[node] }
  }

  world = world_of(later)
  for node in 0..nodes.size {
    options = Options { budget: 50, reach: random_reach(edit rng) }
    address = landmark.describe(tree_of(nodes), node, options)
    expect landmark.find(tree_of(later), address) == election(world, address)
  }
}

test "an address without positions keeps all of its votes when siblings are reordered" (seed: u32) {
  var rng = random.new(seed)
  nodes = random_nodes(edit rng, 1 + rng.below(14))
  (later, moved) = reordered(nodes, edit rng)
  for node in 0..nodes.size {
    options = Options { budget: 50, reach: random_reach(edit rng) }
    address = landmark.describe(tree_of(nodes), node, options)
    if address.descriptions.any(each => each.clues.any(is_position)) { continue }

    expect has_every_vote(tree_of(later), moved[node], address)
  }
}

// Refreshes an address for each node of an edited tree, and returns the verdicts that came up. Now
// and then the address is another node's, or two have been merged.
fn check_refreshes(seed: u32) -> List<Verdict> {
  var rng = random.new(seed), verdicts = List<Verdict>()
  nodes = random_nodes(edit rng, 1 + rng.below(14))
  later = edited(nodes, edit rng)
  (before, after, world) = (tree_of(nodes), tree_of(later), world_of(later))
  for node in 0..later.size {
    original = if node < nodes.size and rng.below(10) > 0 { node } else { rng.below(nodes.size) }
    var saved = landmark.describe(before, original, random_options(edit rng))
    if rng.below(10) == 0 {
      other = landmark.describe(after, node, random_options(edit rng))
      saved = Address { descriptions: saved.descriptions + other.descriptions }
    }

    options = random_options(edit rng)
    judged = verdict(later, world, node, saved, options.reach)
    refreshed = landmark.refresh(after, node, saved, options)
    expect refreshed
      == if judged == :good { saved } else { landmark.describe(after, node, options) }
    expect verdict(later, world, node, refreshed, options.reach) == :good
    expect landmark.refresh(after, node, refreshed, options) == refreshed
    verdicts.push(judged)
  }

  verdicts
}

test "refreshing keeps just the good addresses, and describes the other nodes again" (seed: u32) {
  _ = check_refreshes(seed)
}

test "the generated refreshes meet every verdict" {
  verdicts = List.filled_by(40, seed => check_refreshes(u32(seed))).flat_map(each => each)
  for wanted in Verdict.all { expect verdicts.count(judged => judged == wanted) >= 5 }
}
