import system { FakeLog, FakeStdout }

test "rides stay until they're erased, and each interrupted ride is logged once" {
  var stdout = FakeStdout.new()
  code = with Console = edit stdout, Log = FakeLog.new() { main() }
  expect code == 0
  expect stdout.out.utf8_lossy().lines() == [
    "a ride to dock 412",
    "  the log has [412]",
    "a ride to dock 77",
    "  the log has [412, 77]",
    "a ride to dock 130",
    "  the log has [412, 77, 130]",
    "a ride to dock 8",
    "  the log has [412, 77, 130, 8]",
    "a ride to dock 56",
    "  pulled before the dock heard that it was written",
    "  the log has [412, 77, 130, 8, 56]",
    "a ride to dock 56",
    "  it's already the latest, so there's nothing to write",
    "a ride to dock 245",
    "  the log has [412, 77, 130, 8, 56, 245]",
    "a ride to dock 901",
    "  pulled while erasing sector 0",
    "  the log has [77, 130, 8, 56, 245]",
    "a ride to dock 901",
    "  erased sector 0",
    "  the log has [130, 8, 56, 245, 901]",
    "a ride to dock 63",
    "  pulled while writing at 4",
    "  the log has [130, 8, 56, 245, 901]",
    "a ride to dock 63",
    "  erased sector 1",
    "  the log has [56, 245, 901, 63]",
    "the latest ride was 27 minutes, to dock 63",
  ]
}
