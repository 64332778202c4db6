import system { FakeLog, FakeStdout }

test "rides stay until they're erased, and each interrupted ride is logged once" {
  var stdout = FakeStdout.new()
  code = with Console = edit stdout, Log = FakeLog.new() { main() }
  expect code == 0
  expect stdout.out.utf8_lossy().lines() == [
    "a ride to dock 412",
    "  the log has [412]",
    "a ride to dock 77",
    "  the log has [412, 77]",
    "a ride to dock 130",
    "  the log has [412, 77, 130]",
    "a ride to dock 8",
    "  the log has [412, 77, 130, 8]",
    "a ride to dock 56",
    "  pulled before the dock heard that it was written",
    "  the log has [412, 77, 130, 8, 56]",
    "a ride to dock 56",
    "  it's already the latest, so there's nothing to write",
    "a ride to dock 245",
    "  the log has [412, 77, 130, 8, 56, 245]",
    "a ride to dock 901",
    "  pulled while erasing sector 0",
    "  the log has [77, 130, 8, 56, 245]",
    "a ride to dock 901",
    "  erased sector 0",
    "  the log has [130, 8, 56, 245, 901]",
    "a ride to dock 63",
    "  pulled while writing at 4",
    "  the log has [130, 8, 56, 245, 901]",
    "a ride to dock 63",
    "  erased sector 1",
    "  the log has [56, 245, 901, 63]",
    "the latest ride was 27 minutes, to dock 63",
  ]
}

fn new_fob(sectors: Size = 3) -> (CircularLog, List<u8>) {
  log = CircularLog.new(entry_bits, slot_size: 4, slots_per_sector: 2, sectors: sectors)
  (log, List.filled(log.memory_size(), u8(0xff)))
}

fn rides_on(log: CircularLog, fob: [u8]) -> List<Ride> {
  log.entries(fob).map(entry => Entry.from_bytes(entry).ride)
}

test "a ride whose write finished just before the pull isn't written again" {
  (log, blank) = new_fob()
  ride = Ride { dock: 7, minutes: 20 }
  var fob = copy blank
  log_ride(log, edit fob, ride, [:just_after_write])
  expect rides_on(log, fob) == [ride]
  expect fob[4..] == blank[4..]
}

test "a ride whose write was torn is written again" {
  (log, blank) = new_fob()
  ride = Ride { dock: 7, minutes: 20 }
  var fob = copy blank
  log_ride(log, edit fob, ride, [:during_write])
  expect rides_on(log, fob) == [ride]
}

// There are only two different rides, so a dock can't take an equal one for a retry.
test "each ride is logged once, however the fob is pulled" (rides: List<(Bool, List<Pull>)>) {
  (log, blank) = new_fob(sectors: rides.size + 2)
  var fob = copy blank, taken = List<Ride>()
  for (is_long, pulls) in rides {
    ride = Ride { dock: 7, minutes: if is_long { 45 } else { 20 } }
    log_ride(log, edit fob, ride, pulls)
    taken.push(ride)
    expect rides_on(log, fob) == taken
  }
}

test "equal rides are still told apart once their numbers wrap around" {
  (log, blank) = new_fob(sectors: 130)
  ride = Ride { dock: 1023, minutes: 1023 }
  var fob = copy blank
  for _ in 0..260 { log_ride(log, edit fob, ride, [:just_after_write]) }
  expect rides_on(log, fob) == List.filled(260, ride)
}
