// A test recorder notes four controls on a shop's page, and looks for them after a redesign.
import json
import landmark { Address, Feature, Node, Tree }

// The program's own kind of tree.
data Element { tag: Text, id: Text? = none, text: Text? = none, children: List<Element> = [] }

fn Element.features(self) -> List<Feature> {
  var features: List<Feature> = [:named("tag", @tag, 80), :position(20)]
  if @id is some(id) { features.push(:named("id", id, 95)) }
  if @text is some(text) { features.push(:named("text", text, 60)) }
  features
}

// Nodes are numbered in the order that they're added, so a list leads back to our own data.
type Page { tree: Tree = Tree.new(), labels: List<Text> = [] }

fn Page.new(root: Element) -> Page {
  var page = Page {}
  page.add(none, root)
  page
}

fn Page.add(edit self, parent: Node?, element: Element) {
  node = @tree.add(parent, element.features())
  @labels.push(element.text else element.tag)
  for child in element.children { @add(node, child) }
}

fn monday() -> Element {
  menu = [Element { tag: "a", text: "Help" }, Element { tag: "a", text: "Sale" }]
  form = [
    Element { tag: "input", id: "card", text: "Card" },
    Element { tag: "button", id: "pay", text: "Pay" },
  ]

  Element {
    tag: "body",
    children: [Element { tag: "nav", children: menu }, Element { tag: "form", children: form }],
  }
}

// The sale is over, there's a second link to the help, and the form has been rebuilt.
fn tuesday() -> Element {
  help = Element { tag: "a", text: "Help" }
  buttons = [
    Element { tag: "button", text: "Back" },
    Element { tag: "button", id: "b7", text: "Pay" },
  ]
  form = [
    Element { tag: "h1", text: "Pay" },
    Element { tag: "input", id: "name", text: "Name" },
    Element { tag: "input", id: "card", text: "Card number" },
    Element { tag: "div", children: buttons },
  ]

  Element {
    tag: "body",
    children: [
      Element { tag: "nav", children: [help] },
      Element { tag: "form", children: form },
      help,
    ],
  }
}

fn main() {
  before = Page(monday())
  after = Page(tuesday())
  for label in ["Card", "Pay", "Help", "Sale"] {
    node = before.labels.find(label) else panic("Monday's page has these labels")
    saved = json.encode(landmark.describe(before.tree, node))

    address = json.decode<Address>(saved)
    verdict = match landmark.find(after.tree, address) {
      :found(winner) => "found node {winner.node}, {after.labels[winner.node]}, by {winner.votes} of {winner.out_of} votes"
      :ambiguous(candidates) => "ambiguous between nodes {candidates}"
      :lost => "lost"
    }

    Console.print("{label}: {address}\n  {verdict}")
  }
}
