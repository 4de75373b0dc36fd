// Finds a node again, by letting its descriptions vote.
import ./address { Address, Description }
import ./matching { fits, nodes_fitting }
import ./tree { Node, Tree }

// `out_of` is how many votes the node would have if it still fitted every description.
pub data Match { node: Node, votes: Int, out_of: Int }

pub type Outcome = found(Match) | ambiguous(List<Node>) | lost

// Each description gives its weight to every node that fits it.
pub spec fn votes_for(tree: Tree, node: Int, descriptions: [Description]) -> Int {
  claim result >= 0
  claim (result == 0) == every each in descriptions { not fits(tree, node, each.clues) }

  descriptions.sum(each => if fits(tree, node, each.clues) { each.weight } else { 0 })
}

// Whether a node has some votes, and no other has more.
pub spec fn leads(tree: Tree, node: Int, address: Address) -> Bool {
  votes = votes_for(tree, node, address.descriptions)
  votes > 0
    and every other in 0..tree.size() { votes_for(tree, other, address.descriptions) <= votes }
}

pub fn find(tree: Tree, address: Address) -> Outcome {
  claim every node in 0..tree.size() {
    leads(tree, node, address) == match result {
      :found(winner) => node == winner.node
      :ambiguous(candidates) => candidates.has(node)
      :lost => false
    }
  }

  claim if result is :found(winner) {
    winner.node < tree.size()
      and winner.votes == votes_for(tree, winner.node, address.descriptions)
      and winner.out_of == address.descriptions.sum(each => each.weight)
  }

  claim if result is :ambiguous(candidates) {
    candidates.size >= 2
      and (every node in candidates { node < tree.size() })
      and every at in 1..candidates.size { candidates[at - 1] < candidates[at] }
  }

  // Nothing is given up on while a description still fits a node, and nothing is made up.
  claim (result is :lost) == every node in 0..tree.size() {
    every each in address.descriptions { not fits(tree, node, each.clues) }
  }

  votes = tally(tree, address.descriptions)
  most = votes.max() else return :lost
  if most == 0 { return :lost }

  leaders = nodes_with(votes, most)
  [node] = leaders else return :ambiguous(leaders)
  :found(Match { node, votes: most, out_of: address.descriptions.sum(each => each.weight) })
}

fn tally(tree: Tree, descriptions: [Description]) -> List<Int> {
  claim result.size == tree.size()
  claim every node in 0..tree.size() { result[node] == votes_for(tree, node, descriptions) }

  var votes = List.filled(tree.size(), 0)
  for at, description in descriptions {
    invariant every node in 0..tree.size() {
      votes[node] == votes_for(tree, node, descriptions[..at])
    }

    fitting = Set.of(nodes_fitting(tree, description.clues))
    votes = List.filled_by(tree.size(), node => {
      if fitting.has(node) { votes[node] + description.weight } else { votes[node] }
    })
  }

  votes
}

fn nodes_with(votes: [Int], wanted: Int) -> List<Node> {
  claim every node in result { node < votes.size }
  claim every node in 0..votes.size { result.has(node) == (votes[node] == wanted) }
  claim every at in 1..result.size { result[at - 1] < result[at] }

  var nodes = List<Node>()
  for node, count in votes {
    if count == wanted { nodes.push(node) }
  }

  nodes
}
