// What a user keeps, in order to find a node again.
import json { Json }
import ./clue { Clue, Stability }

// A node fits a description if all of the clues are true of it. `weight` is what its vote is worth.
pub data Description { clues: List<Clue>, weight: Stability } where clues.size > 0

pub data Address { descriptions: List<Description> } where descriptions.size > 0

pub Description is Json
pub Address is Json { is_saved = true }

pub Description is Shown {
  fn text(self) -> Text { @clues.map(clue => "{clue}").join(", ") }
}

pub Address is Shown {
  fn text(self) -> Text {
    @descriptions.map(each => "{each} ({each.weight})").join(" | ")
  }
}
