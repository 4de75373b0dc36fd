# Reviews

## 2027-01-09, at commit 2f0f18c
I found no wrong answer from `describe`, `find` or `refresh`. There are two bugs in what an importer gets from the package's proofs.

### What I tried
All of it was from programs that add the package as README.md says.
- 28,000 addresses on random trees, against a new model of the clues, ratings, weights, guards and last resorts, with repeated features, several roots and small budgets. All agreed.
- 940 nodes of three real HTML pages, of 8,000 to 182,000 nodes. Each was saved, read back, found, and kept by `refresh`. The slowest `describe` took 0.1 s.
- Empty and odd text, an empty tree, huge options, nodes that aren't in the tree, and JSON that was cut short, doubled or out of range.
- Ties, repeated rows, a cart inside another table, new wrappers and deleted nodes.
- Times on grids of a million nodes, chains of 100,000, nodes with up to 40 classes, values of 2 MB, and a reach that covers the page.
- Importers with no claims, with claims, and with `must` lines.

### Bugs
**1. An importer can't prove or rely on "`describe` always ends and never panics".** Make a program with `stet new app tool empty`, and add the package with `stet add DIR tools/landmark`.
- Input: `stet prove deps`, which `stet add` suggests. Or `stet prove --thorough` on this program, and again with `claim terminates` in place of its claim:
  ```stet
  import tools/landmark { Tree }

  fn check() -> Bool {
    claim never panics

    var tree = Tree.new()
    node = tree.add(none, [:named("tag", "form", 80)])
    landmark.find(tree, landmark.describe(tree, node)) is :lost
  }

  fn main() { Console.print("{check()}") }
  ```
- Right answer: each passes. README.md calls both facts proved, and says that a claim of your own may rely on the package's, at the cost of a minute.
- What it did: `stet prove deps` failed after about two and a half minutes, in both programs that I tried it in, with "landmark.stet:37: not proved: it may not terminate" and "landmark.stet:38: not proved: it may panic". The program's own claim was refused both ways, at src/search.stet:162 and 130. With `must not panic` at the top in place of a claim, `stet prove` took 76 s and refused the calls of both `describe` and `find`, and so did `stet release`.
- The same two claims of `describe` do prove in a clone of this repository, and an importer's two claims about `find` alone prove too. I saw no real panic or hang.

**2. A `must` line makes an importer with no claims prove the package's again.** This one is small.
- Input: README.md's example with `must only panic explicitly` as its first line, and then `stet prove --fresh`.
- Right answer: none of the package's claims are proved again. README.md and rule 9 make just one exception, for a claim of your own, and this program has none.
- What it did: it passed in 29 s, against 9 s without the line, and saved proofs of the package's `solve`, `features_below` and `Tree.flags` in the importer's proofs/.

### For the owner to decide
README.md or NOTES.md names each of these gaps. I tried them, and they could hurt a user.
1. **A wrong node can get every vote, even without position.** README.md advises asking for a majority, and warns only that position defeats it. But so does any address with one description, which is usual in a list.
   - In README.md's cart, delete Milk's row, and give Tea's row a cell with `text="Milk"`. Milk's address finds Tea's button by 63 of 63 votes, and `refresh` keeps it.
   - Save an input as `tag="input", in the tag="div" that contains text="City"`. Wrap it in a `div` of its own, and add another input beside the label. The new input is found by 63 of 63. With the wrapper alone, it's lost.
   - In case 6 of the ticket on refreshing, once Title is added on top, City's address finds Name's input by 1 of 1. A recorder that refreshes whatever it finds then keeps that for good.
2. **A long chain with one odd node takes a minute, and gives a huge address.** In a chain of 20,000 nodes with `operator="+"`, where node 10,001 has `"-"`, describing node 10,000 took 64 s. The address has 10,001 clues and saves as 559 KB, and finding it takes 4.6 s. At 10,000 levels, describing took 15 s. Depth would single out the node with one clue, but names come first, however many it takes.
3. **`refresh` rewrites some addresses that the node still fits,** which is the open question in NOTES.md. Adding an `h1` with `text="Pay"` to the ticket's form rewrites Pay's address, though it's still found by 165 of 165 votes. That follows SPEC.md, so I don't count it as a bug.

## 2027-01-09, a second look, at commit 566f034
I found no new bug. The code hasn't changed since the review above, and I didn't try its two bugs again.

### What I tried
I looked where that review didn't, from programs that add the package as README.md says.
- 5,797 descriptions on small random trees, against an exhaustive search. With a large budget, each was the cheapest that was left, apart from its guards, and no address stopped short. More budget never made a first description by names costlier.
- 3,904 refreshes on changed trees, at three reaches, against a new model of NOTES.md's rules. All agreed.
- Earlier versions, on 6,000 addresses each. The one from before `refresh` (3aceb3d) gives the same addresses, JSON and votes. So does the one from before the clues about contents (f9a1312), against a reach of 0.
- The same 2,400 describes and refreshes in a native build and in JavaScript, some with odd text. The output was identical. My caller wouldn't run as Wasm on this machine, so that's untried.
- 2,000 nodes in the syntax trees of five real Python files, found and refreshed after an import was added on top. All but 11 were found and kept, and those 11 used position. On a syntax tree of 700,000 nodes, the slowest of 40 describes took 1.2 s.
- An importer that keeps addresses inside its own saved type, describes from several tasks, and is released. The package's own `stet release` passes too.
- JSON with repeated keys, two cases at once, fractions, wrong lengths, a byte order mark and a merge conflict.
- Rows with up to 1,000 features, a node's words or its whole text as features, and highly rated positions in deep trees.

### For the owner to decide
README.md or NOTES.md allows each of these, but they could hurt a user.
1. **A tree of 100 nodes can take gigabytes, with the default options.** README.md says that memory can grow with the square of a node's features, but gives no figure. Take a root with 99 children, as an annotation tool might for a short book. Each child has its own `id`, rated 95, and some distinct words as `word` features, rated 70. The root has all of the words too. Describe the last child.
   - With 20 words to a child, that took 1.9 s and 1.1 GB. With 50, it took 10 s and 6.5 GB. With 70, I stopped it at over 9 GB.
   - A budget of 0 and one description use as much memory, though the answer is then just `id="98" (95)`.
   - With 70 words and a reach of 0, it takes 8 ms and 21 MB. So it does with 101 children, which put the root out of reach. With 20 and 50 words, a reach of 0 gave the same address as the default.
2. **The default budget can miss a name that singles out the node by itself.** README.md promises the cheapest description only "if the budget allows", and nothing tells the caller that it ran out. Take 1,000 rows, each with a unique `name` rated 70, and 40 random yes-or-no features rated 90.
   - None of the 200 addresses that I made mentions the name. Each has three descriptions of 7 to 10 clues, and every one of those costs about twice as much as the name, or more. With 32 such features, 138 of 200 miss it.
   - With a budget of 200,000, all of them use it, and take about 0.1 s each.
   - Once each feature had changed as often as its rating says, the default's addresses found 67 rows and the larger budget's 102. They were wrong for 4 and 16, and nearly all of the rest were ties.
   - It's milder on real trees. In two of the Python files, 171 of 800 first descriptions cost more than with a budget of 100,000, and 5 cost twice as much or more.
3. **An address can be as large as the node's data,** since a clue's cost ignores its length. An image with `id="logo"` and a data URL of 1 MB as its `src`, rated 70, gets both as descriptions, and saves as 1 MB. SPEC.md asks for a short description, and README.md doesn't warn against long values.
