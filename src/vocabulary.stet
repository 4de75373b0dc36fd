// The kinds of clue, in the order that the search resorts to them.
import ./ids { IdClue }
import ./tree { Tree }

// What a description may mention. Each of these adds to the one before.
pub type Vocabulary = ordinary_names | names | depth | positions

pub fn allows(tree: Tree, vocabulary: Vocabulary, clue: IdClue) -> Bool {
  match vocabulary {
    :ordinary_names => is_ordinary_name(tree, clue)
    :names => clue.fact is :named(_)
    :depth => clue.fact is not :position(_)
    :positions => true
  }
}

// Whether the clue is about a named feature, and mentions none that's long.
pub fn is_ordinary_name(tree: Tree, clue: IdClue) -> Bool {
  clue.fact is :named(_)
    and not tree.is_long(clue.fact)
    and not (clue.place is :in_group(name) and tree.is_long(:named(name)))
}
