import system { FakeLog, FakeStdout }

test "traffic queues at the red light, and all of it leaves in the end" {
  var stdout = FakeStdout.new()
  code = with Console = edit stdout, Log = FakeLog.new() { main() }
  expect code == 0

  output = stdout.out.utf8_lossy()
  expect output.contains(".==>->==>->######>==>|.")
  expect output.count("leaves") == arrivals.size
}
