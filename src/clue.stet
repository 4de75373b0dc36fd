// The words that descriptions are made of.
import json { Json }

// How likely a feature is to be the same in the next version of the tree, roughly in percent.
pub type Stability = Int where 1 <= it <= 100

// Something that's true of one node. A position counts siblings from 0, and a root has no parent.
pub type Fact = named(name: Text, value: Text) | position(Size) | root

// Where to look for a fact. `up(0)` is the node itself, and `up(1)` is its parent. `below` is
// any node under it, at any depth. `in_group` is any node under its group, which is its nearest
// ancestor that has that feature.
pub type Place = up(Size) | any_ancestor | below | in_group(name: Text, value: Text)

// A clue that looks down the tree is about a named feature.
pub data Clue { place: Place, fact: Fact }
  where place is :up(_) | :any_ancestor or fact is :named(_, _)

pub Fact is Json
pub Clue is Json

pub Fact is Shown {
  fn text(self) -> Text {
    match self {
      :named(name, value) => "{name}={json.quote(value)}"
      :position(index) => "position {index}"
      :root => "a root"
    }
  }
}

pub Clue is Shown {
  fn text(self) -> Text {
    match @place {
      :up(0) => "{@fact}"
      :up(1) => "child of {@fact}"
      :up(levels) => "{levels} levels below {@fact}"
      :any_ancestor => "inside {@fact}"
      :below => "contains {@fact}"
      :in_group(name, value) => "in the {Fact.named(name, value)} that contains {@fact}"
    }
  }
}
