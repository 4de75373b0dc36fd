# Reviews

## 2027-01-09, at commit 2f0f18c
I found no wrong answer from `describe`, `find` or `refresh`. There are two bugs in what an importer gets from the package's proofs.

### What I tried
All of it was from programs that add the package as README.md says.
- 28,000 addresses on random trees, against a new model of the clues, ratings, weights, guards and last resorts, with repeated features, several roots and small budgets. All agreed.
- 940 nodes of three real HTML pages, of 8,000 to 182,000 nodes. Each was saved, read back, found, and kept by `refresh`. The slowest `describe` took 0.1 s.
- Empty and odd text, an empty tree, huge options, nodes that aren't in the tree, and JSON that was cut short, doubled or out of range.
- Ties, repeated rows, a cart inside another table, new wrappers and deleted nodes.
- Times on grids of a million nodes, chains of 100,000, nodes with up to 40 classes, values of 2 MB, and a reach that covers the page.
- Importers with no claims, with claims, and with `must` lines.

### Bugs
**1. An importer can't prove or rely on "`describe` always ends and never panics".** Make a program with `stet new app tool empty`, and add the package with `stet add DIR tools/landmark`.
- Input: `stet prove deps`, which `stet add` suggests. Or `stet prove --thorough` on this program, and again with `claim terminates` in place of its claim:
  ```stet
  import tools/landmark { Tree }

  fn check() -> Bool {
    claim never panics

    var tree = Tree.new()
    node = tree.add(none, [:named("tag", "form", 80)])
    landmark.find(tree, landmark.describe(tree, node)) is :lost
  }

  fn main() { Console.print("{check()}") }
  ```
- Right answer: each passes. README.md calls both facts proved, and says that a claim of your own may rely on the package's, at the cost of a minute.
- What it did: `stet prove deps` failed after about two and a half minutes, in both programs that I tried it in, with "landmark.stet:37: not proved: it may not terminate" and "landmark.stet:38: not proved: it may panic". The program's own claim was refused both ways, at src/search.stet:162 and 130. With `must not panic` at the top in place of a claim, `stet prove` took 76 s and refused the calls of both `describe` and `find`, and so did `stet release`.
- The same two claims of `describe` do prove in a clone of this repository, and an importer's two claims about `find` alone prove too. I saw no real panic or hang.

**2. A `must` line makes an importer with no claims prove the package's again.** This one is small.
- Input: README.md's example with `must only panic explicitly` as its first line, and then `stet prove --fresh`.
- Right answer: none of the package's claims are proved again. README.md and rule 9 make just one exception, for a claim of your own, and this program has none.
- What it did: it passed in 29 s, against 9 s without the line, and saved proofs of the package's `solve`, `features_below` and `Tree.flags` in the importer's proofs/.

### For the owner to decide
README.md or NOTES.md names each of these gaps. I tried them, and they could hurt a user.
1. **A wrong node can get every vote, even without position.** README.md advises asking for a majority, and warns only that position defeats it. But so does any address with one description, which is usual in a list.
   - In README.md's cart, delete Milk's row, and give Tea's row a cell with `text="Milk"`. Milk's address finds Tea's button by 63 of 63 votes, and `refresh` keeps it.
   - Save an input as `tag="input", in the tag="div" that contains text="City"`. Wrap it in a `div` of its own, and add another input beside the label. The new input is found by 63 of 63. With the wrapper alone, it's lost.
   - In case 6 of the ticket on refreshing, once Title is added on top, City's address finds Name's input by 1 of 1. A recorder that refreshes whatever it finds then keeps that for good.
2. **A long chain with one odd node takes a minute, and gives a huge address.** In a chain of 20,000 nodes with `operator="+"`, where node 10,001 has `"-"`, describing node 10,000 took 64 s. The address has 10,001 clues and saves as 559 KB, and finding it takes 4.6 s. At 10,000 levels, describing took 15 s. Depth would single out the node with one clue, but names come first, however many it takes.
3. **`refresh` rewrites some addresses that the node still fits,** which is the open question in NOTES.md. Adding an `h1` with `text="Pay"` to the ticket's form rewrites Pay's address, though it's still found by 165 of 165 votes. That follows SPEC.md, so I don't count it as a bug.
