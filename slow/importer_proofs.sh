#!/bin/sh
# Proves an importer's claims about one small tree, and then all of the package's claims from inside
# that importer, as a fresh machine would. It takes a few minutes. Run it from the project's top.
set -eu
. test/support/new_importer.sh

# Takes a claim, and the address to find.
write_program() {
  cat > src/main.stet << END
import tools/landmark { Tree }

fn check() -> Bool {
  claim $1

  var tree = Tree.new()
  node = tree.add(none, [:named("tag", "form", 80)])
  landmark.find(tree, $2) is :lost
}

fn main() { Console.print("{check()}") }
END
}

described='landmark.describe(tree, node)'
for address in "$described" "landmark.refresh(tree, node, $described)"; do
  for claim in 'never panics' 'terminates'; do
    write_program "$claim" "$address"
    stet prove --thorough --fresh
    rm -rf proofs
  done
done

stet prove deps --fresh
