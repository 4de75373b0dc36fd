// Tests one set of clues after another against the whole tree. A clue that comes or goes takes one
// pass over the tree, however many others stay.
import ./budget { tree_passes }
import ./ids { RatedClue }
import ./matching { clue_flags, holds }
import ./tree { Node, Tree }

// A rival is another node that all of these clues are true of.
pub spec fn is_rival(tree: Tree, target: Node, clues: [RatedClue], node: Int) -> Bool {
  node != target and every rated in clues { holds(tree, node, rated.clue) }
}

pub spec fn has_rival(tree: Tree, target: Node, clues: [RatedClue]) -> Bool {
  any node in 0..tree.size() { is_rival(tree, target, clues, node) }
}

pub type Sieve {
  pub readonly tree: read Tree,
  pub readonly clues: List<RatedClue>,
  misses: List<Int>,
}
  // `misses` says for each node of the tree how many of the clues aren't true of it.
  claim @misses.size == @tree.size() and every node in 0..@tree.size() {
    @misses[node] == @clues.count(rated => not holds(@tree, node, rated.clue))
  }

pub fn Sieve.new(tree: Tree) -> Sieve {
  claim identical(result.tree, tree) and result.clues.is_empty()

  Sieve { tree, clues: [], misses: List.filled(tree.size(), 0) }
}

pub fn Sieve.insert(edit self, at: Size, take rated: RatedClue) {
  require at <= @clues.size
  claim @clues == (old @clues)[..at] + [rated] + (old @clues)[at..]
  claim tree_passes() == 1
  claim never panics

  is_true = clue_flags(@tree, rated.clue)
  for node, edit count in @misses {
    count += if is_true[node] { 0 } else { 1 }
  }

  @clues.insert(at, rated)
}

pub fn Sieve.push(edit self, take rated: RatedClue) {
  claim @clues == old @clues + [rated]
  claim tree_passes() == 1

  @insert(@clues.size, rated)
}

pub fn Sieve.remove(edit self, at: Size) -> ignorable RatedClue {
  require at < @clues.size
  claim @clues == (old @clues)[..at] + (old @clues)[at + 1..]
  claim result == (old @clues)[at]
  claim tree_passes() == 1
  claim never panics

  rated = @clues.remove(at)
  is_true = clue_flags(@tree, rated.clue)
  for node, edit count in @misses {
    count -= if is_true[node] { 0 } else { 1 }
  }

  rated
}

// Keeps the clues that both lists start with, unless it's quicker to start again.
pub fn Sieve.change_to(edit self, clues: [RatedClue]) {
  claim @clues == clues
  claim tree_passes() <= clues.size
  claim never panics

  var same = 0
  while same < min(clues.size, @clues.size) and clues[same] == @clues[same] { same += 1 }
  if same < @clues.size - same {
    @clues.clear()
    @misses = List.filled(@tree.size(), 0)
  }

  while @clues.size > same { @remove(@clues.size - 1) }

  // Without this step, the proof takes most of a minute.
  prove @clues == clues[..@clues.size] and tree_passes() <= @clues.size
  for rated in clues[@clues.size..] { @push(rated) }
}

pub fn Sieve.find_rival(self, target: Node) -> Node? {
  claim if result is some(rival) {
    rival < @tree.size() and is_rival(@tree, target, @clues, rival)
  } else {
    not has_rival(@tree, target, @clues)
  }

  var rivals = List<Node>()
  for node in 0..@tree.size() {
    if @misses[node] == 0 and node != target { rivals.push(node) }
  }

  // In chains of like nodes, the clue that rules out one rival tends to rule out all that are less
  // deep. That's half of them on average, but a rule such as "the middle one" can pick the least
  // deep every time.
  if rivals.is_empty() { none } else { rivals[scattered_below(rivals.size)] }
}

// A number that looks random but is the same on every run, by Fibonacci hashing.
fn scattered_below(limit: Size) -> Size {
  require limit > 0
  claim result < limit

  Int((u64(limit) *% 0x9e37_79b9_7f4a_7c15) >> 32) % limit
}
