import system { FakeLog, FakeStdout }

test "the demo shows two matches, a tie and a loss" {
  var stdout = FakeStdout.new()
  code = with Console = edit stdout, Log = FakeLog.new() { main() }
  expect code == 0
  expect stdout.out.utf8_lossy() == """
    Card: id="card" (95) | tag="input" (80) | text="Card" (60)
      found node 6, Card number, by 175 of 235 votes
    Pay: id="pay" (95) | tag="button" (80) | text="Pay" (60)
      found node 9, Pay, by 140 of 235 votes
    Help: text="Help" (60)
      ambiguous between nodes [2, 10]
    Sale: text="Sale" (60)
      lost

    """
}
