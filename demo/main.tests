import system { FakeStdout }

test "the hare outruns the fire, the toad doesn't, and the bear sleeps through it" {
  var stdout = FakeStdout.new()
  with Console = edit stdout { main() }
  expect stdout.out.utf8_lossy().lines() == [
    "hare is at 20 with health 1",
    "bear is at 0 with health 2",
    "toad lies at 6",
    "rock lies at 9",
  ]
}
