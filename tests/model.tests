// A slow, plain model of the rules, which calls none of the package's code. against_model.tests
// compares the two. It goes from what's true of a node, to what an address may say and what that
// costs, and then to the vote and to refreshing.
import landmark { Address, Clue, Fact, Match, Outcome, Place, Stability }

// A node. Each of its named features is called "is", so `names` has just their values and ratings.
pub data Plain { parent: Size?, names: List<(Text, Stability)>, position_rating: Stability }

// Nearest first.
pub fn ancestors(nodes: [Plain], node: Size) -> List<Size> {
  if nodes[node].parent is some(parent) { [parent] + ancestors(nodes, parent) } else { [] }
}

fn facts_of(nodes: [Plain], node: Size) -> List<(Fact, Int)> {
  plain = nodes[node]
  var facts = plain.names.map(((name, rating)) => (Fact.named("is", name), Int(rating)))
  facts.push(
    (:position(nodes[..node].count(other => other.parent == plain.parent)), plain.position_rating)
  )
  if plain.parent is none { facts.push((:root, 1)) }
  facts
}

// `reach` is the least that lets a description use the clue.
pub data Truth { clue: Clue, rating: Int, reach: Int = 0 }

// Every clue that's true of the node, once for each reason that it is.
fn truths(nodes: [Plain], node: Size) -> List<Truth> {
  var all = List<Truth>(), next: Size? = node, level = 0
  while next is some(at) {
    for (fact, rating) in facts_of(nodes, at) {
      all.push(Truth {
        clue: Clue { place: :up(level), fact },
        rating: (rating + level) / (level + 1),
      })

      if level > 0 {
        all.push(Truth { clue: Clue { place: :any_ancestor, fact }, rating: rating - rating / 10 })
      }
    }

    next = nodes[at].parent
    level += 1
  }

  all + truths_below(nodes, node)
}

fn truths_below(nodes: [Plain], node: Size) -> List<Truth> {
  var all = contents(nodes, node, :below, cap: 100), nearer = List<Text>()
  for group in ancestors(nodes, node) {
    for (name, rating) in nodes[group].names {
      if not nearer.has(name) {
        all += contents(nodes, group, :in_group("is", name), cap: rating)
      }
    }

    nearer += nodes[group].names.map(((name, _)) => name)
  }

  all
}

// The clues that look below `top`. Each rating counts for no more than `cap`.
fn contents(nodes: [Plain], top: Size, place: Place, cap: Int) -> List<Truth> {
  below = List.filled_by(nodes.size, at => at).filter(at => ancestors(nodes, at).has(top))
  names = below.flat_map(at => nodes[at].names)
  var reach = below.size
  if place is :in_group(_, _) {
    while nodes[top].names.size + names.size > 8 * (reach + 1) { reach += 1 }
  }

  names.map(((name, own)) => {
    rating = min(own, cap)
    clue = Clue { place, fact: :named("is", name) }
    Truth { clue, rating: rating - rating / 10, reach }
  })
}

pub fn in_reach(nodes: [Plain], node: Size, reach: Int) -> List<Truth> {
  truths(nodes, node).filter(truth => truth.reach <= reach)
}

pub fn clues_of(truths: [Truth]) -> List<Clue> { truths.map(truth => truth.clue) }

pub fn facts_in(clue: Clue) -> List<Fact> {
  if clue.place is :in_group(name, value) { [clue.fact, :named(name, value)] } else { [clue.fact] }
}

pub fn is_name(clue: Clue) -> Bool { clue.fact is :named(_, _) }

pub fn is_position(clue: Clue) -> Bool { clue.fact is :position(_) }

pub fn is_long(clue: Clue) -> Bool {
  facts_in(clue).any(fact => fact is :named(_, value) and value.bytes.size > 1_000)
}

// For each node, the clues that are true of it.
pub type World = List<Set<Clue>>

pub fn world_of(nodes: [Plain]) -> World {
  List.filled_by(nodes.size, node => Set.of(clues_of(truths(nodes, node))))
}

pub fn matched(world: World, clues: [Clue]) -> List<Size> {
  var nodes = List<Size>()
  for node, known in world {
    if clues.all(clue => known.has(clue)) { nodes.push(node) }
  }

  nodes
}

pub fn is_unique(world: World, chosen: [Truth]) -> Bool {
  chosen.size > 0 and matched(world, clues_of(chosen)).size == 1
}

// The clues that an address may use: names that aren't long if they'll do, or else any names, or
// else depth too, or else all of them. Each has the best of its ratings.
pub fn usable(nodes: [Plain], world: World, node: Size, reach: Int) -> List<Truth> {
  known = in_reach(nodes, node, reach)
  var all = List<Truth>()
  for truth in known {
    if known.all(other => other.clue != truth.clue or other.rating <= truth.rating) {
      all.push_unique(truth)
    }
  }

  names = all.filter(truth => is_name(truth.clue))
  ordinary = names.filter(truth => not is_long(truth.clue))
  if is_unique(world, ordinary) { return ordinary }
  if is_unique(world, names) { return names }
  with_depth = all.filter(truth => not is_position(truth.clue))
  if is_unique(world, with_depth) { with_depth } else { all }
}

// A description's clues, and those that the descriptions before it had left to choose from.
pub data Choice { used: List<Truth>, pool: List<Truth> }

// Follows an address through a pool, and expects its weights to be right. It also returns the clues
// that are left at the end.
pub fn choices(address: Address, take pool: List<Truth>) -> (List<Choice>, List<Truth>) {
  var all = List<Choice>()
  for description in address.descriptions {
    used = pool.filter(truth => description.clues.has(truth.clue))
    expect used.size == description.clues.size
    expect used.map(truth => truth.rating).min() == description.weight
    all.push(Choice { used, pool })
    spent = description.clues.flat_map(facts_in)
    pool.retain(truth => not facts_in(truth.clue).any(fact => spent.has(fact)))
  }

  (all, pool)
}

pub fn price(truth: Truth) -> Int { 10_000 / truth.rating - 99 }

// Whether some of the clues match just one node, for less than `limit`. It tries every set of them,
// but of those that match the same nodes, it only goes on with the cheapest.
pub fn has_cheaper(world: World, pool: [Truth], limit: Int) -> Bool {
  var cheapest = Map.of_pairs([(matched(world, []), 0)])
  for truth in pool {
    fitting = matched(world, [truth.clue])
    for before in cheapest.entry_list() {
      total = before.value + price(truth)
      if total >= limit { continue }
      nodes = before.key.filter(node => fitting.has(node))
      if nodes.size == 1 { return true }
      edit best = cheapest.get_or_insert(nodes, total)
      best = min(best, total)
    }
  }

  false
}

// The most stable names at a place that aren't long, any of which may guard a description unless
// it's likelier to change than to last.
pub fn guards(pool: [Truth], place: Place) -> List<Truth> {
  names = pool.filter(
    truth => is_name(truth.clue) and not is_long(truth.clue) and truth.clue.place == place
  )
  best = names.filter(truth => names.all(other => other.rating <= truth.rating))
  best.filter(truth => truth.rating >= 100 - truth.rating)
}

// What a description may have been before it got its guards.
pub fn cores(choice: Choice) -> List<List<Truth>> {
  var all: List<List<Truth>> = [choice.used]
  if clues_of(choice.used).all(is_name) { return all }
  for place in [Place.up(0), Place.any_ancestor] {
    all += all.flat_map(core => {
      guards(choice.pool, place).map(guard => core.filter(truth => truth != guard))
    })
  }

  all
}

pub fn election(world: World, address: Address) -> Outcome {
  var votes = List.filled(world.size, 0), out_of = 0, leaders = List<Size>()
  for description in address.descriptions {
    out_of += description.weight
    for node in matched(world, description.clues) { votes[node] += description.weight }
  }

  for node, count in votes {
    if count > 0 and votes.all(other => other <= count) { leaders.push(node) }
  }

  match leaders {
    [] => :lost
    [node] => :found(Match { node, votes: votes[node], out_of })
    else => :ambiguous(leaders)
  }
}

// Whether refreshing should keep a saved address. It's worn if its node no longer fits it, and the
// last three each break a rule for an address that's made from the later tree.
pub type Verdict = good | worn | not_unique | needless_position | not_independent

pub fn verdict(nodes: [Plain], world: World, node: Size, saved: Address, reach: Int) -> Verdict {
  lists = saved.descriptions.map(each => each.clues)
  if lists.any(clues => not matched(world, clues).has(node)) { return :worn }
  if lists.any(clues => matched(world, clues).size > 1) { return :not_unique }

  others = in_reach(nodes, node, reach).filter(truth => not is_position(truth.clue))
  if lists.any(clues => clues.any(is_position)) and is_unique(world, others) {
    return :needless_position
  }

  facts = lists.map(clues => clues.flat_map(facts_in))
  for at, own in facts {
    if facts[..at].any(earlier => earlier.any(fact => own.has(fact))) { return :not_independent }
  }

  :good
}
