import ./clue { Fact }

fn sample() -> Address {
  by_name: List<Clue> = [
    Clue { place: :up(0), fact: :named("text", "Say \"hi\"") },
    Clue { place: :any_ancestor, fact: :named("id", "chat") },
  ]

  by_shape: List<Clue> = [
    Clue { place: :up(1), fact: :position(4) },
    Clue { place: :up(2), fact: :root },
  ]
  Address {
    descriptions: [
      Description { clues: by_name, weight: 60 },
      Description { clues: by_shape, weight: 1 },
    ],
  }
}

// Users have addresses like this one on disk, so it has to stay readable.
const saved: Text = `{"descriptions":[`
  + `{"clues":[{"place":{"up":0},"fact":{"named":["text","Say \"hi\""]}},`
  + `{"place":"any_ancestor","fact":{"named":["id","chat"]}}],"weight":60},`
  + `{"clues":[{"place":{"up":1},"fact":{"position":4}},`
  + `{"place":{"up":2},"fact":"root"}],"weight":1}]}`

test "an address prints as words" {
  expect "{sample()}"
    == `text="Say \"hi\"", inside id="chat" (60) | child of position 4, 2 levels below a root (1)`
}

test "the saved form doesn't change" {
  expect json.encode(sample()) == saved
  expect json.decode<Address>(saved) == sample()
}

test "a damaged address is refused" {
  damaged = each(
    `{"descriptions":[]}`,
    `{"descriptions":[{"clues":[],"weight":60}]}`,
    saved.replace(`"weight":60`, `"weight":0`),
    saved.replace(`"weight":60`, `"weight":101`),
    saved.replace(`"up":1`, `"up":-1`),
    saved.replace("any_ancestor", "nearby"),
  )

  expect json.decode<Address>(damaged) fails json.Error { .. }
}

fn nearby_sample() -> Address {
  milk = Fact.named("text", "Milk")
  clues: List<Clue> = [
    Clue { place: :below, fact: milk },
    Clue { place: :in_group("tag", "tr"), fact: milk },
  ]

  Address { descriptions: [Description { clues, weight: 63 }] }
}

const nearby_saved: Text = `{"descriptions":[`
  + `{"clues":[{"place":"below","fact":{"named":["text","Milk"]}},`
  + `{"place":{"in_group":["tag","tr"]},"fact":{"named":["text","Milk"]}}],"weight":63}]}`

test "clues that look down the tree print as words, and are saved like any other" {
  expect "{nearby_sample()}"
    == `contains text="Milk", in the tag="tr" that contains text="Milk" (63)`
  expect json.encode(nearby_sample()) == nearby_saved
  expect json.decode<Address>(nearby_saved) == nearby_sample()
}

test "a clue that looks down the tree for a position or a root is refused" {
  place = each(`"below"`, `{"in_group":["tag","tr"]}`)
  fact = each(`{"position":1}`, `"root"`)
  damaged = `{"descriptions":[{"clues":[{"place":` + place + `,"fact":` + fact + `}],"weight":1}]}`
  expect json.decode<Address>(damaged) fails json.Error { .. }
}
