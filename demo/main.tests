import system { FakeLog, FakeStdout }

test "the uploader loses the payroll, and the speller keeps it" {
  var stdout = FakeStdout.new()
  code = with Console = edit stdout, Log = FakeLog.new() { main() }
  expect code == 0
  expect stdout.out.utf8_lossy().lines() == [
    "The exporter passes its handle on.",
    "  payroll: host, speller, exporter, uploader",
    "The exporter quits, and the host redirects its branch.",
    "  payroll: host, speller",
    "  payroll (redacted): uploader",
    "Handed back: payroll (redacted)",
    "The host recalls that branch.",
    "  payroll: host, speller",
    "The uploader can't pass on its number 1: the holder has no such handle",
    "The host lets go.",
    "  payroll: speller",
    "Handed back: payroll",
  ]
}
