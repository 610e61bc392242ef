import system { FakeLog, FakeStdout }

test "the demo reports the redundant lists, and whom to write to" {
  var stdout = FakeStdout.new()
  code = with Console = edit stdout, Log = FakeLog.new() { main() }
  expect code == 0

  report = stdout.out.utf8_lossy()
  expect report.contains("  staff + design + social: eve@example.org\n")
  expect report.contains("again):\n  staff\n  engineering\n  design\n  on_call\n  managers\nOn ")
  expect report.ends_with("out:\n  hal@example.org\n  ida@example.org\n  kit@example.org\n")
}
