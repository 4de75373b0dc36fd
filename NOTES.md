# Notes

## Open questions about the spec
None.

## Rules that always hold
1. Every description matches my node, and no other, in the tree that it was made from. A refreshed address counts as made from the later tree, even if it was kept.
2. Sibling position is used only if no other clue that the reach allows can tell my node from some other.
3. A tied vote is reported as ambiguous, with every node that tied.
4. A match has more votes than any other node, and my node is lost only if no description matches anything.
5. No two descriptions in an address rely on the same feature. A group clue relies on both of its features.
6. Every node gets an address, however small the budget. Past its first description, the search keeps to the budget.
7. An address that I save today reads back the same tomorrow.
8. A name that's likelier to change than to last is never added to a description just as a guard.
9. My first `stet prove` takes seconds, unless my own claims rely on the package's, or my program has a `must` line. README.md's example takes under a minute even with `must only panic explicitly`.
10. Reordering siblings, anywhere in a tree, never changes which nodes fit a description that has no position in it.
11. The reach limits which clues are chosen, and never what a clue means, in the first tree or in a later one.
12. Refreshing a second time, with the same tree, node and options, changes nothing.
13. My own proofs can rely on describing, finding and refreshing to end without a panic, and I can prove all of the package's claims myself.
14. At any budget, no description costs more than a named feature of my node's own that no other node has, unless an earlier description used it, or rule 15 keeps it out.
15. If names of ordinary length can single out my node, describing never uses a long one, in any kind of clue. A long one is never added as a guard.
16. Being unique (rule 1), keeping position as a last resort (rule 2) and being independent (rule 5) all win over keeping a saved address. If one that my node still fits breaks any of them in the later tree, refreshing replaces it.
17. With the default options, describing or refreshing in a tree of up to 200 nodes and 20,000 features takes under 2 seconds and 500 MB.

## Other rules
- A description's vote weighs as much as its weakest clue. A tie is two or more nodes with the same, highest total.
- Any lead wins, however small its share of the vote.
- The tree counts positions, and the user only rates them. One that's passed as a named feature, such as `row=3`, is just a name.
- There's no limit on a description's clues. Names are preferred to depth, however many it takes.
- `contains` is true of a node if some node below it, at any depth, has the feature. No node is below itself.
- A group clue is about the node's nearest ancestor that has its first feature. It's true if some node below that group, even the node itself, has the second. It's false if there's no group.
- Those two clues are about named features only, and count as names. They're never added as guards, and don't call for any.
- `contains` is chosen only if at most `reach` nodes are below the node, and a group clue only if at most that many are below the group. With a reach of 0, neither is.
- README.md's limit on a group's features counts them as they were listed, so one that's listed twice counts twice. It doesn't count positions, and doesn't apply to `contains`.
- `contains` has 9/10 of the best rating that its feature has below the node. A group clue has 9/10 of the group's own rating or of the best one below the group, whichever is lower. Both round up.
- A group clue isn't chosen if only one node has its first feature, since `inside` that feature does as well.
- A saved address is refused as damaged if it says that a node or a group contains a position or a root.
- A clue about any ancestor has 9/10 of its feature's stability, and one about the ancestor n levels up has 1/(n + 1) of it. Both round up. Depth is rated 1.
- A clue of stability s costs 1 + 100 × (100 − s) / s, and a description costs the sum of its clues.
- A node may have several features of one name. A feature is its name and its value, compared exactly. If it's listed twice, or several ancestors have it, its best rating counts.
- A description that uses position or depth also names the node's most stable feature that isn't long, and an ancestor's, if there are any left, even where it would be unique without them. Each is added only if its own clue is rated 50 or more, so an ancestor's feature needs 55. The position's rating makes no difference.
- Only a feature's value can make it long, and not its name. Once the ordinary names have failed, length plays no part in the search, so a description by position may have a long feature where a less stable, short one would do. That one doesn't count as its guard.
- A name that the search picks to single out the node is used whatever its rating. If the budget runs out, that may be one that the description could do without.
- The budget counts the sets of clues that are tried: one for each clue that's added to a later description, one for each attempt to drop a clue, and one for each set that's considered as a cheaper one.
- Looking up a name that only the node has costs no tries. It replaces what the search found only if it's cheaper, and doesn't add a description once the budget has run out.
- Making one description cheaper may use half of the budget that's left, rounded up.
- An address may have fewer descriptions than were asked for, if the features or the budget run out. Position and depth are never used just to get more.
- A tree may be empty, or have several roots, which count as siblings.
- The later tree's ratings play no part in a vote. Tied nodes are listed in the order that they were added.
- `refresh` gives the saved address back exactly as it was if the node still fits every description, unless rule 16 forbids it. Otherwise it gives just what `describe` does, with the same options.
- Keeping an address isn't choosing one. The later tree's ratings, a cheaper description, `max_descriptions` and the budget make no difference, and a kept clue may be long, or out of reach. The refresh's reach only decides whether a position is still needed.
- `refresh` takes any node of the tree, whatever `find` would give, and panics on one that isn't there, as `describe` does. It takes no longer than about one find and one describe.
