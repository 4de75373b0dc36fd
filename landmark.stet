// Writes a short address that singles out one node of any tree, favoring features that are likely
// to last, and finds that node again in a later version of the tree.

pub module

import ./src/clue
import ./src/tree

pub type Tree = tree.Tree
pub type Node = tree.Node
pub type Feature = tree.Feature
pub type Stability = clue.Stability
