import system { FakeLog, FakeStdout }

test "the demo accounts for the office's year" {
  var stdout = FakeStdout.new()
  code = with Console = edit stdout, Log = FakeLog.new() { main() }
  expect code == 0
  expect stdout.out.utf8_lossy().trim() == """
    3 weekly counts:   ε = 0.1, δ = 1e-6 (plain total)
    52 weekly counts:  ε = 1.045978, δ = 1e-6 (Rényi order 22)
    With the incomes:  ε = 1.430082, δ = 1e-6 (Rényi order 16)
    A household of 4:  ε = 6.739486, δ = 1e-6 (Rényi order 5)
    Counts that still fit ε = 2: 75
    """
}
