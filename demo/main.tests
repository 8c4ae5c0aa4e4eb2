import system { FakeLog, FakeStdout }

test "the demo prints its report" {
  var stdout = FakeStdout.new()
  code = with Console = edit stdout, Log = FakeLog.new() { main() }
  expect code == 0
  expect stdout.out.utf8_lossy().lines() == [
    "By majority: Assam > Ceylon > Oolong > Matcha > Sencha",
    "By points: Assam > Ceylon > Oolong > Matcha > Sencha",
    "Circle: Assam beats Ceylon, Ceylon beats Oolong, Oolong beats Assam",
    "Disputed: Assam v Oolong: won 4, lost 5, tied 1",
    "Disputed: Assam v Ceylon: won 7, lost 3, tied 0",
    "Rarely compared: Assam v Matcha: won 1, lost 0, tied 0",
    "Rarely compared: Ceylon v Matcha: won 1, lost 0, tied 0",
    "Rarely compared: Matcha v Oolong: won 0, lost 1, tied 0",
  ]
}
