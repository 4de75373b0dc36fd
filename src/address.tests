fn sample() -> Address {
  by_name: List<Clue> = [
    Clue { place: :up(0), fact: :named("text", "Say \"hi\"") },
    Clue { place: :any_ancestor, fact: :named("id", "chat") },
  ]

  by_shape: List<Clue> = [
    Clue { place: :up(1), fact: :position(4) },
    Clue { place: :up(2), fact: :root },
  ]
  Address {
    descriptions: [
      Description { clues: by_name, weight: 60 },
      Description { clues: by_shape, weight: 1 },
    ],
  }
}

// Users have addresses like this one on disk, so it has to stay readable.
const saved: Text = `{"descriptions":[`
  + `{"clues":[{"place":{"up":0},"fact":{"named":["text","Say \"hi\""]}},`
  + `{"place":"any_ancestor","fact":{"named":["id","chat"]}}],"weight":60},`
  + `{"clues":[{"place":{"up":1},"fact":{"position":4}},`
  + `{"place":{"up":2},"fact":"root"}],"weight":1}]}`

test "an address prints as words" {
  expect "{sample()}"
    == `text="Say \"hi\"", inside id="chat" (60) | child of position 4, 2 levels below a root (1)`
}

test "the saved form doesn't change" {
  expect json.encode(sample()) == saved
  expect json.decode<Address>(saved) == sample()
}

test "a damaged address is refused" {
  damaged = each(
    `{"descriptions":[]}`,
    `{"descriptions":[{"clues":[],"weight":60}]}`,
    saved.replace(`"weight":60`, `"weight":0`),
    saved.replace(`"weight":60`, `"weight":101`),
    saved.replace(`"up":1`, `"up":-1`),
    saved.replace("any_ancestor", "nearby"),
  )

  expect json.decode<Address>(damaged) fails json.Error { .. }
}
