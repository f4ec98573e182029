import system { FakeLog, FakeStdout }

test "the bracket comes out exact" {
  var stdout = FakeStdout.new()
  code = with Console = edit stdout, Log = FakeLog.new() { main() }
  expect code == 0
  expect stdout.out.utf8_lossy().trim() == """
    (0, 0) by endpoint, length [] angle [] x [] y []
    (60, 0) by typed length and extension, length [60] angle [0.00] x [60.00] y [0.00]
      typed line from (0, 0) to (60, 0)
      extension line from (0, 0) to (60, 0)
    no point, since a length can't be negative, length [-25] angle [] x [] y []
    (60, 25) by typed length and typed angle, length [25] angle [90] x [0.00] y [25.00]
      typed line from (60, 0) to (60, 25)
    (28.05, 53.9) by on shape × tangent, length [43.08] angle [137.87] x [-31.95] y [28.90]
      tangent line from (60, 25) to (28.05, 53.9)
    (20, 25) by parallel × perpendicular, length [20.00] angle [270.00] x [0.00] y [-20.00]
      parallel line from (20, 45) to (20, 25)
      perpendicular line from (60, 25) to (20, 25)
    """
}
