import system { FakeLog, FakeStdout }

test "the demo reports the redundant lists, whom to write to, and a plan" {
  var stdout = FakeStdout.new()
  code = with Console = edit stdout, Log = FakeLog.new() { main() }
  expect code == 0

  report = stdout.out.utf8_lossy()
  expect report.contains("  staff + design + social: eve@example.org\n")
  expect report.contains(
    "nobody new:\n  staff\n  engineering\n  design\n  on_call\n  managers\nOn "
  )
  expect report.ends_with("""
    out:
      hal@example.org
      ida@example.org
      kit@example.org
    Lists to retire together, and where their people remain:
      staff: 3 on engineering, 2 on social, 0 let go
      design: 2 on social, 0 let go
      on_call: 2 on engineering, 0 let go
      managers: 1 on engineering, 1 on social, 0 let go
    Lists to keep, and whom only they reach:
      engineering: bob@example.org, cy@example.org
      social: ann@example.org, eve@example.org, fay@example.org, gus@example.org
      customers: hal@example.org, jo@example.org
      beta: kit@example.org
    People let go: 0

    """)
}
