# landmark
This package gives a node of any tree an address that lasts, and finds that node again in a later version of the tree. It's for test recorders, annotation tools and whatever else points into a tree that will be rebuilt tomorrow.

You list the features of each node, such as its tag or its text, and rate how likely each one is to stay the same. Then you make three calls:

1. `describe` writes a node's address from the features that are likeliest to last. You save that as JSON.
2. `find` looks for the node in a later tree, and answers with a match, an ambiguity or a loss.
3. `refresh` replaces an address that has worn out, and leaves a good one alone.

## Getting started
In an empty folder, make a program and add the package to it. DIR is the folder that has this README.

```sh
stet new . tool empty
stet add DIR tools/landmark
```

Replace src/main.stet with this program. It describes a button, saves the address, finds the button after the page has changed, and refreshes the address.

```stet
import json
import tools/landmark { Address, Tree }

fn main() {
  // Each node has a parent and some features. A feature has a name, a value, and a stability from
  // 1 to 100.
  var today = Tree.new()
  form = today.add(none, [:named("tag", "form", 80)])
  today.add(form, [:named("tag", "button", 80), :named("text", "Back", 60)])
  pay = today.add(form, [:named("tag", "button", 80), :named("text", "Pay", 60), :named("id", "pay", 95)])

  // The saved address is just text, which you can keep in a file or a database.
  address = landmark.describe(today, pay)
  var saved = json.encode(address)
  Console.print("saved: {address}")

  // The next day, the button is alone in a new wrapper, and has lost its id.
  var tomorrow = Tree.new()
  wrapper = tomorrow.add(tomorrow.add(none, [:named("tag", "form", 80)]), [])
  tomorrow.add(wrapper, [:named("tag", "button", 80), :named("text", "Pay", 60)])

  loaded = json.decode<Address>(saved)
  match landmark.find(tomorrow, loaded) {
    :found(winner) => {
      Console.print("found: node {winner.node}, by {winner.votes} of {winner.out_of} votes")

      // Once you trust the match, save its refreshed address in place of the old one.
      refreshed = landmark.refresh(tomorrow, winner.node, loaded)
      saved = json.encode(refreshed)
      Console.print("refreshed: {refreshed}")
    }
    :ambiguous(nodes) => Console.print("one of {nodes}")
    :lost => Console.print("gone")
  }
}
```

Run it with `stet run`, and it prints this:

```output
saved: id="pay" (95) | text="Pay" (60)
found: node 2, by 60 of 155 votes
refreshed: tag="button" (80) | text="Pay" (60) | 2 levels below tag="form" (27)
```

The saved address picks out the button in two ways, which are worth 95 and 60 votes. The id has gone by the next day, but the text still finds the button, which is now node 2. The refreshed address no longer relies on the id.

**A match can be wrong,** so read [Wrong matches](#wrong-matches) before you act on one. For a longer example, demo/main.stet copies a program's own kind of tree into a `Tree`, and shows all three answers.

## Terms
- A **feature** is something that you know about a node. Most have a name and a value, such as `tag="button"`, and this page calls those *names*. A node's position among its siblings is a feature too, and the tree counts that itself.
- A feature's **stability**, or rating, is your guess at the chance, in percent, that it's the same next time.
- A **clue** is one statement about a node. It can be about the node itself (`tag="button"`), any of its ancestors (`inside id="cart"`), a particular one (`child of tag="li"`, `2 levels below tag="form"`), or what the node or an ancestor contains (`contains text="Milk"`). It can also give the node's *depth* (`2 levels below a root`). Its rating comes from that of its feature.
- A **description** is a list of clues that are all true of your node, and together of no other. Its *weight* is the rating of its weakest clue.
- An **address** is one or more descriptions that share no feature, so that one change seldom breaks them all. It prints with `|` between them, and with each one's weight in parentheses.
- A **guard** is a name that's added to a description by depth or position, to make a wrong match less likely.
- The **reach** is the most nodes that may be below a node, if a clue is to say what that node contains.
- The **budget** is the number of sets of clues that the search for an address may try.

## Calls
| Call | What it does |
|-|-|
| `tree.add(parent, features)` | It adds a last child, or a root if `parent` is none, and returns the node's number. These count up from 0, so a list maps them back to your own nodes. |
| `describe(tree, node, options)` | It returns the node's `Address`, which prints as words and saves as JSON. |
| `find(tree, address)` | It returns `:found(match)`, `:ambiguous(nodes)` or `:lost`. |
| `refresh(tree, node, address, options)` | It returns the address to save for a node of a later tree, which is the old one if it's still good. |

Write a feature as `:named(name, value, stability)`. Positions are rated 1, unless you give a node `:position(stability)`. Don't pass a position as a named feature, or it's just a name, and won't be held back as a last resort.

The options can be left out, and their defaults are `Options { max_descriptions: 3, budget: 2_000, reach: 100 }`.

`add`, `describe` and `refresh` panic if the tree has no node of the number that you pass. That's checked on every call, but they can't tell that a number came from another tree.

## How it describes
It uses names if they can single out the node, however many that takes. Otherwise it uses depth too, and only then sibling position. A description by depth or position is also given the node's most stable name and an ancestor's as guards. Each is added only if its clue is rated 50 or more, which takes 55 for an ancestor's feature.

A clue costs more the less stable it is. The search takes the cheapest description that it can find, sets its features aside, and goes again, until it has `max_descriptions` or runs out of features or budget. A first, rough description is free, so a budget of 0 still gives an address. Whatever the budget, no description costs more than a name of the node's own that no other node has, unless an earlier description used it, or it's left out for being long.

A feature is *long* if its value is over 1,000 bytes in UTF-8, as a data URL often is. The length of its name doesn't count. If the other names can single out the node, its address mentions no long feature, even if that leaves fewer descriptions. Otherwise long features are used like any name, ahead of depth and position. They're never added as guards, so a guard is the most stable name that isn't long.

### What a node contains, and what's beside it
In this cart, `tag` is rated 90 and `text` 70. The buttons are all alike, and so are the rows.

```text
table
  tr
    td  text="Tea"
    td
      button
  tr                  tag="tr", contains text="Milk" (63)
    td  text="Milk"
    td
      button          tag="button", in the tag="tr" that contains text="Milk" (63)
  tr
    td  text="Jam"
    td
      button
```

The two addresses on the right still find Milk's row and its button after rows are added or reordered.

- `contains text="Milk"` is true of a node if some node below it, at any depth, has that feature. It has 9/10 of the feature's rating.
- `in the tag="tr" that contains text="Milk"` is about the node's *group*, which is its nearest ancestor with `tag="tr"`. It's true if some node below the group has the text. It has 9/10 of the lower of the two ratings, and uses up both features.

Both clues count as names, so they call for no guards, and neither is ever added as one.

What a whole page contains says little about one node, so these clues are chosen only if the node or the group has at most `reach` nodes below it. With a reach of 0, neither is chosen. A group is also out of reach if it and the nodes below it have more than 8 × (`reach` + 1) named features in all. That's 808 by default, and never happens with up to 8 on a node. The reach never changes what a clue means, so a row that has grown since is still found.

## How it finds
The descriptions vote. Each gives its weight to every node that it matches, and the node with the most votes is the match, however small its lead or its share. If several tie for the most, the answer is ambiguous, and lists them all. If no node gets a vote, yours is lost.

## How it refreshes
If the node still fits every description, `refresh` gives the saved address back exactly as it was, so a file in version control doesn't change. Otherwise you get just what `describe` gives with the same options, with nothing carried over. The node is usually the one that `find` gave, but may be any, such as the one that a user picks from a tie.

Either way, the result counts as made from the later tree. So an address that the node still fits is replaced too if it breaks a rule there:
- Another node also fits one of its descriptions.
- It uses position, and the node can now be singled out without that, by the clues that the refresh's reach allows.
- Two of its descriptions rely on the same feature, as they can if it was edited by hand.

Nothing else makes it replace one. It's kept whatever the later tree's ratings, `max_descriptions` and the budget are. It's kept even if describing would now find something cheaper, its node or group has outgrown the reach, or it has a long feature that describing would leave out.

## Limits
### Wrong matches
Any lead wins the vote, so a match can be wrong, as when your node is deleted and another takes its label. **Refreshing after a wrong match makes it permanent,** since the address is then the wrong node's. Where that would be costly, ask for a majority: `:found(winner) if winner.votes * 2 > winner.out_of`.

**A majority doesn't help if the address has only one description,** which is usual in a list, because a wrong node that fits it gets every vote. If Milk's row leaves the cart above, and Tea's row gains a cell with `text="Milk"`, the address of Milk's button finds Tea's button by 63 of 63 votes. You can see how many an address has from `address.descriptions.size`. Nor does a majority help if the address relies on position, since the sibling that moves into your node's place can get every vote.

In the simulated redesign in tests/durability.tests, 600 nodes fare like this:

| | Right | Wrong | Ambiguous | Lost or refused |
|-|-:|-:|-:|-:|
| One description | 402 | 17 | 54 | 127 |
| The defaults | 507 | 22 | 22 | 49 |
| The defaults, and a majority | 452 | 3 | 22 | 123 |
| A reach of 0 | 492 | 16 | 22 | 70 |

### Groups
- A new wrapper that has the group's feature becomes the group, which breaks the clue. An input that's `in the tag="div" that contains text="City"` no longer fits once it's wrapped in a `div` of its own.
- Labels and inputs that share one parent still need positions, since every input then has the same group.
- A version of this package from before the clues about contents can't read an address that has one.

### Speed
With the defaults, `describe` takes about 5 ms on a page of 5,000 nodes, and under 1 ms on a cart of that size. The slowest such page in test/small_pages.stet, whose wrappers are nested 100 deep, takes about 10 ms. It takes a few tenths of a second on 100,000 nodes, and a few seconds on a million. A tree of long chains takes up to ten times as long, and one whose nodes need 15 or more clues up to four times. `find` takes about a tenth of a second on a million nodes. `refresh` takes about as long as `find` if it keeps an address that has no position, and otherwise up to a `find` and a `describe` together.

With the defaults, describing or refreshing in a tree of up to 200 nodes and 20,000 features takes under 2 seconds and 500 MB, and usually a few hundredths of a second. There's a group clue for each pair of an ancestor's feature and one below it, so time and memory can grow with the square of the reach. On a varied page of 100,000 nodes, a reach that covers it all takes half a second.

The slowest case is a long chain of like nodes with an odd one in it, where a description by names can need a clue for each level. The time then grows with the square of the depth, whatever the budget: `describe` takes about a second at 2,000 levels, and 25 seconds at 10,000.

The budget doesn't limit time. A try takes longer in a larger tree, and nothing limits the work on the first, rough description, or how many clues a description has.

### Checking and proving your program
On a machine with nothing cached, checking the package takes ten to fifteen seconds, and your `stet prove` proves none of its claims again. There are two exceptions. A claim of your own that relies on one of them can take a minute the first time. So can a `must` line, such as `must only panic explicitly`, though the example above stays under a minute with it.

## What's proved
The rules in this section are proved for every tree, budget and reach. None of them says that a match in a changed tree is the node that you meant, even if it has every vote. The claims are in proved.stet, and on the functions named below.

### Your tree
`add` records the parent, features and ratings that you give it, and nothing else but the node's position, which is the number of its earlier siblings, and whether it's a root. It leaves the earlier nodes as they were. So a clue is true in a `Tree` exactly when it's true of the parents and features that you gave (src/outline.stet), and what follows is about your own tree.

### Addresses and votes
- Each description matches its node and no other, in the tree that it was made from. In that tree, `find` gives the node back with all of the votes.
- Sibling position is used only if no list of clues without it, of those that the reach allows, singles out the node. That means the positions that the tree counts, and not one that you pass as a named feature.
- If some list of names that aren't long, of those that the reach allows, singles out the node, then `describe` uses only such names, in every kind of clue.
- No two descriptions in an address mention the same feature. A group clue mentions both of its own.
- No description that `describe` writes says what a node or a group contains if more than `reach` nodes are below it, or what a group contains if it has more features than the reach allows (`describe` in src/search.stet).
- Reordering siblings, anywhere in a tree, never changes which nodes fit a description that has no position in it.
- A clue is added as a guard only if it's rated 50 or more, and isn't long (`solutions_from` in src/search.stet). The search may still pick a weaker one to single out the node.
- On any budget, the clues that the search picks cost no more than any name that's still on offer and that only the node has (`improve` in src/cheapest.stet). That such a name stays on offer until a description uses it, and then brings no guards, is only tested.
- A tie for the most votes is reported as ambiguous, with exactly the nodes that tied.
- A match has more votes than any other node. A node is lost exactly when no description matches anything (`find` in src/vote.stet).
- A node that still fits all of its descriptions is the match, or one of the candidates.
- An address reads back from JSON unchanged, in the same version of this package.
- Every node gets an address, and every address an answer: `describe`, `find` and `refresh` always end, and neither they nor `add` panic on a node that's in the tree. They can still run out of memory. Your own claims can rely on this, and so can a program that says `must not panic`.

### Refreshing
These hold for any saved address, even one that was written by hand.
- The saved address comes back unchanged if each of its descriptions matches the node and no other, no two mention the same feature, and it uses position only if the clues in reach can't single out the node without it. Otherwise the result is what `describe` gives, with the same options.
- Either way, those three things are true of the result in the later tree, and `find` gives the node there with all of the votes.
- Refreshing a second time, with the same tree, node and options, changes nothing.
- It describes the node at most once, and does no other searching (`refresh`).

### The budget
These are claims of `describe`, and of `solutions_from` in src/search.stet. A try is one set of clues that the search considers. Looking up a name that only the node has isn't one.
- Past its first, rough description, the search makes no more tries than the budget. It tests at most that many sets against the whole tree, plus one for each description.
- Making one description cheaper uses at most half of the budget that's left, rounded up.

## What's only tested
These are tested but not proved, mostly against the plain model in tests/model.tests. The first three are about what `describe` chooses, and not an address that `refresh` keeps.
- If the budget allows, each description is the cheapest that's left, apart from its guards. An address then has fewer descriptions than you asked for only if there are no more.
- Depth, as in `2 levels below a root`, is used only if names won't do, even long ones. Clues such as `2 levels below tag="form"` and the two about contents count as names. A description by depth or position gets the guards that "How it describes" gives, and a clue about contents is never one of them.
- Each clue gets the right rating and cost, and so each description the right weight. The proved rules about votes and guards take those numbers as given.
- An address without clues about contents is saved as in earlier versions, and damaged JSON is refused.
- Addresses survive a simulated redesign as well as the table above says.
- Chains of like nodes need only a few clues, and a description of 1,000 clues takes seconds at most. On the pages in test/small_pages.stet, which have 5,000 nodes with up to 8 features each, `describe` takes under 250 ms, and on average a refresh takes about as long as a find and a describe. Both tests allow for a busy machine. The other times above are only measured.
- The limits of 2 seconds and 500 MB hold on trees of several shapes, with values of up to a megabyte (test/wordy_trees.stet).
- The example in "Getting started" prints what's shown there. A program made from it has none of this package's claims to prove, even if it has an unrelated one of its own. Its first `stet prove` takes under a minute, even with `must only panic explicitly` (test/importer.sh).
- An importer's own proofs go through on a fresh machine, if it claims that these calls end and never panic, or says `must not panic` (test/importer_claims.sh). So does `stet prove deps` (slow/importer_proofs.sh).
