// What a search has really done so far, for the claims about its budget. These count the calls
// that do the work, and not what the search says that it has spent.
import ./cheapest
import ./greedy
import ./matching
import ./sieve { Sieve }

// A try adds a clue to a set, drops one from it, or takes another set from the queue.
pub spec fn sets_tried() -> Int {
  greedy.take_clue.calls.size
    + cheapest.drop_if_spare.calls.size
    + cheapest.next_alternative.calls.size
}

// Testing a set against the whole tree is what takes the time.
pub spec fn tree_scans() -> Int { Sieve.find_rival.calls.size }

// Each pass over the tree, to see which nodes one clue is true of, is made by this call.
pub spec fn tree_passes() -> Int { matching.clue_flags.calls.size }
