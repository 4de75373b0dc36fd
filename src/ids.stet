// Facts and clues as a tree stores them, with a number in place of each feature's name and value.
// A search handles one feature in thousands of clues, so its work mustn't grow with the text.
import ./clue { Stability }

// A tree numbers its named features from 0, so these mean nothing in another tree.
pub type NameId = Size

pub type IdFact = named(NameId) | position(Size) | root
pub type IdPlace = up(Size) | any_ancestor | below | in_group(NameId)

pub data IdClue { place: IdPlace, fact: IdFact }
  where place is :up(_) | :any_ancestor or fact is :named(_)

pub data RatedClue { clue: IdClue, stability: Stability }
