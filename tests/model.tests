// Compares the package with a slow, plain model that calls none of its code.
import landmark { Address, Clue, Fact, Feature, Match, Options, Outcome, Place, Stability, Tree }
import random
import ./helpers { has_every_vote }

data Plain { parent: Size?, names: List<(Text, Stability)>, position_rating: Stability }

// One of the names is just too long, and one is as long as it may be.
fn random_name(edit rng: random.Rng) -> Text {
  number = rng.below(6)
  "{number}".repeat([1, 1, 1, 1, 1_000, 1_001][number])
}

// There are few names, so that nodes are often alike, and few ratings, so that votes often tie. Now
// and then a node has enough features to put its groups out of a short reach.
fn random_nodes(edit rng: random.Rng, count: Size) -> List<Plain> {
  ratings: List<Stability> = [1, 40, 80, 80, 90, 100]
  var nodes = List<Plain>()
  for node in 0..count {
    var names = List<(Text, Stability)>()
    for _ in 0..rng.below(if rng.below(10) == 0 { 40 } else { 5 }) {
      names.push((random_name(edit rng), ratings[rng.below(ratings.size)]))
    }

    parent = Size.of(rng.below(node + 1) - 1)
    nodes.push(Plain { parent, names, position_rating: ratings[rng.below(ratings.size)] })
  }

  nodes
}

fn tree_of(nodes: [Plain]) -> Tree {
  var tree = Tree.new()
  for node in nodes {
    named = node.names.map(((name, rating)) => Feature.named("is", name, rating))
    tree.add(node.parent, named + [Feature.position(node.position_rating)])
  }

  tree
}

fn facts_of(nodes: [Plain], node: Size) -> List<(Fact, Int)> {
  plain = nodes[node]
  var facts = plain.names.map(((name, rating)) => (Fact.named("is", name), Int(rating)))
  facts.push(
    (:position(nodes[..node].count(other => other.parent == plain.parent)), plain.position_rating)
  )
  if plain.parent is none { facts.push((:root, 1)) }
  facts
}

// `reach` is the least that lets a description use the clue.
data Truth { clue: Clue, rating: Int, reach: Int = 0 }

fn truths(nodes: [Plain], node: Size) -> List<Truth> {
  var all = List<Truth>(), next: Size? = node, level = 0
  while next is some(at) {
    for (fact, rating) in facts_of(nodes, at) {
      all.push(Truth {
        clue: Clue { place: :up(level), fact },
        rating: (rating + level) / (level + 1),
      })

      if level > 0 {
        all.push(Truth { clue: Clue { place: :any_ancestor, fact }, rating: rating - rating / 10 })
      }
    }

    next = nodes[at].parent
    level += 1
  }

  all + truths_below(nodes, node)
}

// Nearest first.
fn ancestors(nodes: [Plain], node: Size) -> List<Size> {
  if nodes[node].parent is some(parent) { [parent] + ancestors(nodes, parent) } else { [] }
}

// The clues that look below `top`. Each rating counts for no more than `cap`.
fn contents(nodes: [Plain], top: Size, place: Place, cap: Int) -> List<Truth> {
  below = List.filled_by(nodes.size, at => at).filter(at => ancestors(nodes, at).has(top))
  names = below.flat_map(at => nodes[at].names)
  var reach = below.size
  if place is :in_group(_, _) {
    while nodes[top].names.size + names.size > 8 * (reach + 1) { reach += 1 }
  }

  names.map(((name, own)) => {
    rating = min(own, cap)
    clue = Clue { place, fact: :named("is", name) }
    Truth { clue, rating: rating - rating / 10, reach }
  })
}

fn truths_below(nodes: [Plain], node: Size) -> List<Truth> {
  var all = contents(nodes, node, :below, cap: 100), nearer = List<Text>()
  for group in ancestors(nodes, node) {
    for (name, rating) in nodes[group].names {
      if not nearer.has(name) {
        all += contents(nodes, group, :in_group("is", name), cap: rating)
      }
    }

    nearer += nodes[group].names.map(((name, _)) => name)
  }

  all
}

fn in_reach(nodes: [Plain], node: Size, reach: Int) -> List<Truth> {
  truths(nodes, node).filter(truth => truth.reach <= reach)
}

fn random_reach(edit rng: random.Rng) -> Int { [0, 1, 2, 3, 5, 8, 100, 100][rng.below(8)] }

fn facts_in(clue: Clue) -> List<Fact> {
  if clue.place is :in_group(name, value) { [clue.fact, :named(name, value)] } else { [clue.fact] }
}

// For each node, the clues that are true of it.
type World = List<Set<Clue>>

fn world_of(nodes: [Plain]) -> World {
  List.filled_by(nodes.size, node => Set.of(clues_of(truths(nodes, node))))
}

fn matched(world: World, clues: [Clue]) -> List<Size> {
  var nodes = List<Size>()
  for node, known in world {
    if clues.all(clue => known.has(clue)) { nodes.push(node) }
  }

  nodes
}

fn election(world: World, address: Address) -> Outcome {
  var votes = List.filled(world.size, 0), out_of = 0, leaders = List<Size>()
  for description in address.descriptions {
    out_of += description.weight
    for node in matched(world, description.clues) { votes[node] += description.weight }
  }

  for node, count in votes {
    if count > 0 and votes.all(other => other <= count) { leaders.push(node) }
  }

  match leaders {
    [] => :lost
    [node] => :found(Match { node, votes: votes[node], out_of })
    else => :ambiguous(leaders)
  }
}

fn price(truth: Truth) -> Int { 10_000 / truth.rating - 99 }

// Whether some of the clues match just one node, for less than `limit`. It tries every set of them,
// but of those that match the same nodes, it only goes on with the cheapest.
fn has_cheaper(world: World, pool: [Truth], limit: Int) -> Bool {
  var cheapest = Map.of_pairs([(matched(world, []), 0)])
  for truth in pool {
    fitting = matched(world, [truth.clue])
    for before in cheapest.entry_list() {
      total = before.value + price(truth)
      if total >= limit { continue }
      nodes = before.key.filter(node => fitting.has(node))
      if nodes.size == 1 { return true }
      edit best = cheapest.get_or_insert(nodes, total)
      best = min(best, total)
    }
  }

  false
}

fn is_long(clue: Clue) -> Bool {
  facts_in(clue).any(fact => fact is :named(_, value) and value.bytes.size > 1_000)
}

fn is_position(clue: Clue) -> Bool { clue.fact is :position(_) }

test "every node gets unique, independent descriptions, with position only if it's needed" (
  seed: u32,
) {
  var rng = random.new(seed)
  nodes = random_nodes(edit rng, 1 + rng.below(14))
  tree = tree_of(nodes)
  world = world_of(nodes)
  for node in 0..nodes.size {
    reach = random_reach(edit rng)
    allowed = clues_of(in_reach(nodes, node, reach))
    needs_position = matched(world, allowed.filter(clue => not is_position(clue))).size > 1
    for budget in [0, 1 + rng.below(12), 200] {
      var used = List<Fact>()
      for description in landmark.describe(tree, node, Options { budget, reach }).descriptions {
        expect matched(world, description.clues) == [node]
        expect description.clues.any(is_position) == needs_position
        expect description.clues.all(clue => allowed.has(clue))
        expect not description.clues.flat_map(facts_in).any(fact => used.has(fact))
        used += description.clues.flat_map(facts_in)
      }
    }
  }
}

fn clues_of(truths: [Truth]) -> List<Clue> { truths.map(truth => truth.clue) }

fn is_name(clue: Clue) -> Bool { clue.fact is :named(_, _) }

fn is_unique(world: World, chosen: [Truth]) -> Bool {
  chosen.size > 0 and matched(world, clues_of(chosen)).size == 1
}

// The clues that an address may use: names that aren't long if they'll do, or else any names, or
// else depth too, or else all of them. Each has the best of its ratings.
fn usable(nodes: [Plain], world: World, node: Size, reach: Int) -> List<Truth> {
  known = in_reach(nodes, node, reach)
  var all = List<Truth>()
  for truth in known {
    if known.all(other => other.clue != truth.clue or other.rating <= truth.rating) {
      all.push_unique(truth)
    }
  }

  names = all.filter(truth => is_name(truth.clue))
  ordinary = names.filter(truth => not is_long(truth.clue))
  if is_unique(world, ordinary) { return ordinary }
  if is_unique(world, names) { return names }
  with_depth = all.filter(truth => not is_position(truth.clue))
  if is_unique(world, with_depth) { with_depth } else { all }
}

// A description's clues, and those that the descriptions before it had left to choose from.
data Choice { used: List<Truth>, pool: List<Truth> }

// Follows an address through a pool, and expects its weights to be right. It also returns the clues
// that are left at the end.
fn choices(address: Address, take pool: List<Truth>) -> (List<Choice>, List<Truth>) {
  var all = List<Choice>()
  for description in address.descriptions {
    used = pool.filter(truth => description.clues.has(truth.clue))
    expect used.size == description.clues.size
    expect used.map(truth => truth.rating).min() == description.weight
    all.push(Choice { used, pool })
    spent = description.clues.flat_map(facts_in)
    pool.retain(truth => not facts_in(truth.clue).any(fact => spent.has(fact)))
  }

  (all, pool)
}

// The most stable names at a place that aren't long, any of which may anchor a description unless
// it's likelier to change than to last.
fn anchors(pool: [Truth], place: Place) -> List<Truth> {
  names = pool.filter(
    truth => is_name(truth.clue) and not is_long(truth.clue) and truth.clue.place == place
  )
  best = names.filter(truth => names.all(other => other.rating <= truth.rating))
  best.filter(truth => truth.rating >= 100 - truth.rating)
}

// What a description may have been before it was anchored.
fn cores(choice: Choice) -> List<List<Truth>> {
  var all: List<List<Truth>> = [choice.used]
  if clues_of(choice.used).all(is_name) { return all }
  for place in [Place.up(0), Place.any_ancestor] {
    all += all.flat_map(core => {
      anchors(choice.pool, place).map(anchor => core.filter(truth => truth != anchor))
    })
  }

  all
}

test "with enough budget, each description is the cheapest that's left, until none is" (seed: u32) {
  var rng = random.new(seed)
  nodes = random_nodes(edit rng, 1 + rng.below(14))
  world = world_of(nodes)
  for node in 0..nodes.size {
    reach = random_reach(edit rng)
    options = Options { max_descriptions: 1 + rng.below(5), budget: 1_000_000, reach }
    address = landmark.describe(tree_of(nodes), node, options)
    (made, left) = choices(address, usable(nodes, world, node, reach))
    expect made.size == options.max_descriptions or not is_unique(world, left)
    for choice in made {
      expect cores(choice).any(core => {
        // The last part checks the model, which has to find the description itself.
        is_unique(world, core)
          and not has_cheaper(world, choice.pool, core.sum(price))
          and has_cheaper(world, choice.pool, core.sum(price) + 1)
      })
    }
  }
}

test "on any budget, shape is used only if names won't do, and then it's anchored" (seed: u32) {
  var rng = random.new(seed)
  nodes = random_nodes(edit rng, 1 + rng.below(14))
  world = world_of(nodes)
  for node in 0..nodes.size {
    for budget in [0, 1 + rng.below(12), 200] {
      reach = random_reach(edit rng)
      address = landmark.describe(tree_of(nodes), node, Options { budget, reach })
      (made, _) = choices(address, usable(nodes, world, node, reach))
      for choice in made.filter(choice => not clues_of(choice.used).all(is_name)) {
        for place in [Place.up(0), Place.any_ancestor] {
          best = anchors(choice.pool, place)
          expect best.is_empty() or best.any(anchor => choice.used.has(anchor))
        }
      }
    }
  }
}

test "on any budget, a long feature is mentioned only if the other names won't do" (seed: u32) {
  var rng = random.new(seed)
  nodes = random_nodes(edit rng, 1 + rng.below(14))
  world = world_of(nodes)
  for node in 0..nodes.size {
    reach = random_reach(edit rng)
    ordinary =
      in_reach(nodes, node, reach).filter(truth => is_name(truth.clue) and not is_long(truth.clue))
    if not is_unique(world, ordinary) { continue }
    for budget in [0, 1 + rng.below(12), 200] {
      address = landmark.describe(tree_of(nodes), node, Options { budget, reach })
      expect not address.descriptions.any(each => each.clues.any(is_long))
    }
  }
}

// Gives each node up to two names that no other has, and may list one of them twice.
fn with_own_names(take nodes: List<Plain>, edit rng: random.Rng) -> List<Plain> {
  for node, edit plain in nodes {
    for _ in 0..rng.below(3) {
      plain.names.push(("{node}.{rng.below(2)}", 30 + rng.below(71)))
    }
  }

  nodes
}

test "on any budget, no description costs more than an unused name that only its node has" (
  seed: u32,
) {
  var rng = random.new(seed)
  nodes = with_own_names(random_nodes(edit rng, 1 + rng.below(14)), edit rng)
  world = world_of(nodes)
  for node in 0..nodes.size {
    for budget in [0, 1 + rng.below(12), 200] {
      reach = random_reach(edit rng)
      address = landmark.describe(tree_of(nodes), node, Options { budget, reach })
      (made, _) = choices(address, usable(nodes, world, node, reach))
      for choice in made {
        for own in choice.pool.filter(truth => truth.clue.place == :up(0) and is_name(truth.clue)) {
          expect not is_unique(world, [own]) or choice.used.sum(price) <= price(own)
        }
      }
    }
  }
}

test "the vote on a changed tree agrees with a count by hand" (seed: u32) {
  var rng = random.new(seed)
  nodes = random_nodes(edit rng, 1 + rng.below(14))
  var later = random_nodes(edit rng, rng.below(20))
  for node in 0..min(nodes.size, later.size) {
    if rng.below(4) > 0 { later[node] = nodes[node] }
  }

  world = world_of(later)
  for node in 0..nodes.size {
    options = Options { budget: 50, reach: random_reach(edit rng) }
    address = landmark.describe(tree_of(nodes), node, options)
    expect landmark.find(tree_of(later), address) == election(world, address)
  }
}

// Adds the nodes in a random order, each after its parent. It also returns where each one went.
fn reordered(nodes: [Plain], edit rng: random.Rng) -> (List<Plain>, List<Size>) {
  var order: List<Size> = List.filled_by(nodes.size, node => node)
  rng.shuffle(edit order)
  order.sort_by(node => ancestors(nodes, node).size)

  var moved: List<Size> = List.filled(nodes.size, 0)
  for at, node in order { moved[node] = at }
  later =
    order.map(node => Plain { ..nodes[node], parent: nodes[node].parent.map(at => moved[at]) })
  (later, moved)
}

test "an address without positions keeps all of its votes when siblings are reordered" (seed: u32) {
  var rng = random.new(seed)
  nodes = random_nodes(edit rng, 1 + rng.below(14))
  (later, moved) = reordered(nodes, edit rng)
  for node in 0..nodes.size {
    options = Options { budget: 50, reach: random_reach(edit rng) }
    address = landmark.describe(tree_of(nodes), node, options)
    if address.descriptions.any(each => each.clues.any(is_position)) { continue }

    expect has_every_vote(tree_of(later), moved[node], address)
  }
}

// Gives a few nodes other names and ratings, moves a few, and may add some.
fn edited(nodes: [Plain], edit rng: random.Rng) -> List<Plain> {
  var later = random_nodes(edit rng, nodes.size + rng.below(3))
  for node, plain in nodes {
    match rng.below(10) {
      0 => later[node].parent = plain.parent
      1 => later[node].names = plain.names
      else => later[node] = plain
    }
  }

  later
}

fn random_options(edit rng: random.Rng) -> Options {
  budget = [0, 5, 50][rng.below(3)]
  Options { max_descriptions: 1 + rng.below(3), budget, reach: random_reach(edit rng) }
}

// What the ticket says of a saved address, and then the rules that outrank it.
type Verdict = good | worn | not_unique | needless_position | not_independent

fn verdict(nodes: [Plain], world: World, node: Size, saved: Address, reach: Int) -> Verdict {
  lists = saved.descriptions.map(each => each.clues)
  if lists.any(clues => not matched(world, clues).has(node)) { return :worn }
  if lists.any(clues => matched(world, clues).size > 1) { return :not_unique }

  others = in_reach(nodes, node, reach).filter(truth => not is_position(truth.clue))
  if lists.any(clues => clues.any(is_position)) and is_unique(world, others) {
    return :needless_position
  }

  facts = lists.map(clues => clues.flat_map(facts_in))
  for at, own in facts {
    if facts[..at].any(earlier => earlier.any(fact => own.has(fact))) { return :not_independent }
  }

  :good
}

// Refreshes an address for each node of an edited tree, and returns the verdicts that came up. Now
// and then the address is another node's, or two have been merged.
fn check_refreshes(seed: u32) -> List<Verdict> {
  var rng = random.new(seed), verdicts = List<Verdict>()
  nodes = random_nodes(edit rng, 1 + rng.below(14))
  later = edited(nodes, edit rng)
  (before, after, world) = (tree_of(nodes), tree_of(later), world_of(later))
  for node in 0..later.size {
    original = if node < nodes.size and rng.below(10) > 0 { node } else { rng.below(nodes.size) }
    var saved = landmark.describe(before, original, random_options(edit rng))
    if rng.below(10) == 0 {
      other = landmark.describe(after, node, random_options(edit rng))
      saved = Address { descriptions: saved.descriptions + other.descriptions }
    }

    options = random_options(edit rng)
    judged = verdict(later, world, node, saved, options.reach)
    refreshed = landmark.refresh(after, node, saved, options)
    expect refreshed
      == if judged == :good { saved } else { landmark.describe(after, node, options) }
    expect verdict(later, world, node, refreshed, options.reach) == :good
    expect landmark.refresh(after, node, refreshed, options) == refreshed
    verdicts.push(judged)
  }

  verdicts
}

test "refreshing keeps just the good addresses, and describes the other nodes again" (seed: u32) {
  _ = check_refreshes(seed)
}

test "the generated refreshes meet every verdict" {
  verdicts = List.filled_by(40, seed => check_refreshes(u32(seed))).flat_map(each => each)
  for wanted in Verdict.all { expect verdicts.count(judged => judged == wanted) >= 5 }
}
