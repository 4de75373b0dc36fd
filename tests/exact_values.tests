// A feature's value is compared byte for byte, whatever it is.
import landmark { Tree }
import ./helpers { tag, text, two_children }

fn inputs(disabled: Str) -> Tree {
  two_children([tag("input")], [tag("input"), :named("disabled", disabled, 60)])
}

test "an empty value is a value like any other" {
  address = landmark.describe(inputs(disabled: ""), 2)
  expect "{address}" == `disabled="" (60)`
  expect landmark.find(inputs(disabled: "no"), address) == :lost
}

test "two ways to write one letter are different values" {
  (combined, single) = ("e\u{301}", "\u{e9}")
  first = [tag("input"), text(combined)]
  address = landmark.describe(two_children(first, [tag("input"), text(single)]), 2)
  expect "{address}" == `text="` + single + `" (70)`

  var later = Tree.new()
  later.add(later.add(none, []), first)
  expect landmark.find(later, address) == :lost
}
