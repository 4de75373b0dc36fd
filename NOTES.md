# Notes

## Rules that always hold
1. Every description matches my node, and no other, in the tree that it was made from. A refreshed address counts as made from the later tree, even if it was kept.
2. Sibling position is used only if no other clue that the reach allows can tell my node from some other.
3. No two descriptions in an address rely on the same feature. A group clue relies on both of its features.
4. A match has more votes than any other node, and a tied vote is reported as ambiguous, with every node that tied. My node is lost only if no description matches anything.
5. Every node gets an address, however small the budget, and past its first description the search keeps to the budget.
6. If names of ordinary length can single out my node, describing never uses a long one, in any kind of clue.
7. At any budget, no description costs more than a named feature of my node's own that no other node has, unless an earlier description used it, or rule 6 keeps it out.
8. A name that's long, or likelier to change than to last, is never added to a description just as a guard.
9. The reach limits which clues are chosen, and never what a clue means, in the first tree or in a later one.
10. Reordering siblings, anywhere in a tree, never changes which nodes fit a description that has no position in it.
11. Refreshing keeps a saved address that my node still fits, unless it breaks rule 1, 2 or 3 in the later tree. Refreshing a second time, with the same tree, node and options, changes nothing.
12. An address that I save today reads back the same tomorrow.
13. With the default options, describing or refreshing in a tree of up to 200 nodes and 20,000 features takes under 2 seconds and 500 MB.
14. My first `stet prove` takes seconds, unless my own claims rely on the package's, or my program has a `must` line. README.md's example takes under a minute even with `must only panic explicitly`.
15. My own proofs can rely on describing, finding and refreshing to end without a panic, and I can prove all of the package's claims myself.

## Other rules
- **Trees.** A tree may be empty, or have several roots, which count as siblings.
- **Features.** A feature is its name and its value, compared exactly, and a node may have several of one name. If a feature is listed twice, or is on several ancestors or several of the nodes below, its best rating counts.
- **Ratings.** A clue about any ancestor has 9/10 of its feature's stability, and one about the ancestor n levels up has 1/(n + 1) of it. Depth is rated 1. A group clue goes by the group's own rating of its first feature, and not another ancestor's. Every fraction of a rating rounds up.
- **Costs.** A clue of stability s costs 1 + 100 × (100 − s) / s, and a description costs the sum of its clues.
- **Clues about contents.** They're about named features only, and a saved address is refused as damaged if it says that a node or a group contains a position or a root. No node is below itself, but a node is below its group, so its own feature can make a group clue true. A group clue is false if there's no group. It isn't chosen if only one node has its first feature, since `inside` that feature does as well.
- **Reach.** The limit on a group's features counts them as they were listed, so one that's listed twice counts twice. It doesn't count positions, and doesn't apply to `contains`.
- **Guards.** They come from the features that earlier descriptions have left, and are added even where the description is unique without them, whatever the position's rating. A long feature that the search picked doesn't count as one.
- **Long features.** Once the ordinary names have failed, length plays no part in the search. So a description by position may have a long feature where a less stable, short one would do.
- **The budget.** It pays one try for each clue that's added to a later description, one for each attempt to drop a clue, and one for each set that's considered as a cheaper one. If it runs out, a description may keep a clue that it could do without, however low its rating. A name that only the node has replaces what the search found only if it's cheaper, and doesn't add a description once the budget has run out.
- **Fewer descriptions.** Position and depth are never used just to get as many descriptions as were asked for.
- **Votes.** The later tree's ratings play no part in a vote. Tied nodes are listed in the order that they were added.
