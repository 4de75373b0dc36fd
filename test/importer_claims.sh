#!/bin/sh
# Proves a program that relies on every call ending without a panic, whatever it's given. An importer
# gets none of proofs/found/, so this fails if a proof only goes through with what's saved there.
set -eu
. test/support/new_importer.sh

cat > src/main.stet << 'END'
must not panic

import tools/landmark { Address, Feature, Node, Options, Outcome, Tree }

pub fn use_all(
  take tree: Tree,
  parent: Node?,
  features: [Feature],
  saved: Address,
  options: Options,
) -> (Outcome, Address) {
  require if parent is some(node) { node < tree.size() }
  claim never panics
  claim terminates

  node = tree.add(parent, features)
  refreshed = landmark.refresh(tree, node, saved, options)
  (landmark.find(tree, refreshed), landmark.describe(tree, node, options))
}

fn main() {
  var tree = Tree.new()
  root = tree.add(none, [:named("tag", "form", 80)])
  (_, address) = use_all(tree, root, [], landmark.describe(tree, root), Options {})
  Console.print("{address}")
}
END

stet prove --thorough --fresh
