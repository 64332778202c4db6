import system { FakeLog, FakeStdout }

test "the interrupted ride is logged once, on the next page" {
  var stdout = FakeStdout.new()
  code = with Console = edit stdout, Log = FakeLog.new() { main() }
  expect code == 0
  expect stdout.out.utf8_lossy().lines() == [
    "using a balanced code, with 3 check bits",
    "page 0: 23 minutes, to dock 412",
    "page 1: torn",
    "page 2: 9 minutes, to dock 77",
    "page 3: blank",
  ]
}
