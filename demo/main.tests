import system { FakeLog, FakeStdout }

test "the learner comes back to full days, and clears the backlog" {
  var stdout = FakeStdout.new()
  code = with Console = edit stdout, Log = FakeLog.new() { main() }
  expect code == 0

  output = stdout.out.utf8_lossy()
  expect output.contains("2027-05-20 {"#".repeat(30)} 30 reviewed, 90 postponed\n")
  expect output.ends_with(" reviewed, 0 postponed\n")
}
