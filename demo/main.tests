import system { FakeEnv, FakeLog, FakeStdout }

test "a spaniel at the harbor is the best answer for a terrier on the beach" {
  var stdout = FakeStdout.new()
  code = with Console = edit stdout, Env = FakeEnv.new(), Log = FakeLog.new() { main() }
  expect code == 0
  expect stdout.out.utf8_lossy() == """
    1.42  Fetch on the quay
          1.42  terrier: spaniel, by way of dog
          1.42  beach: harbor, by way of coast
    1.21  Digging up the roses
          2.00  terrier: terrier, by way of terrier
          0.42  beach: garden, by way of place
    1.00  Low tide
          0.00  terrier: nothing like it
          2.00  beach: beach, by way of beach

    """
}
