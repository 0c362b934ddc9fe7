import system { FakeLog, FakeStdout }

test "only London is copied, and every shard learns its total" {
  var stdout = FakeStdout.new()
  code = with Console = edit stdout, Log = FakeLog.new() { main() }
  expect code == 0
  expect stdout.out.utf8_lossy() == """
    shard 0 has 3 flights
      Oslo (master): 2 in all
      Bergen (master): 2 in all
      London (master): 6 in all
    shard 1 has 3 flights
      Rome (master): 2 in all
      Milan (master): 2 in all
      London (mirror): 6 in all
    shard 2 has 3 flights
      Porto (master): 2 in all
      Lisbon (master): 2 in all
      London (mirror): 6 in all

    """
}
