// The random features that the timed scripts give to their nodes.
import landmark { Feature, Node }
import random

// Features such as a real page has, where one node in 20 has an id.
pub fn varied_features(node: Node, edit rng: random.Rng) -> List<Feature> {
  var features: List<Feature> = [
    :named("tag", "{rng.below(12)}", 85),
    :named("class", "{rng.below(200)}", 40),
    :named("text", "{rng.below(5_000)}", 60),
  ]

  if rng.below(20) == 0 { features.push(:named("id", "{node}", 95)) }
  features
}

// Eight bits, each of which rules out only half of the other nodes.
pub fn noisy_features(edit rng: random.Rng) -> List<Feature> {
  List.filled_by(8, bit => Feature.named("bit {bit}", "{rng.below(2)}", 90))
}
