import ./ride { entry_bits }
import ./simulation { Pull, end_ride }

fn new_fob(sectors: Size = 3) -> (CircularLog, List<u8>) {
  log = CircularLog.new(entry_bits, slot_size: 4, slots_per_sector: 2, sectors: sectors)
  (log, List.filled(log.memory_size(), u8(0xff)))
}

fn rides_on(log: CircularLog, fob: [u8]) -> List<Ride> {
  log.entries(fob).map(bytes => Entry.from_bytes(bytes).ride)
}

test "a ride whose write finished just before the pull isn't written again" {
  (log, blank) = new_fob()
  ride = Ride { dock: 7, minutes: 20 }
  var fob = copy blank
  _ = end_ride(log, edit fob, ride, [:just_after_write])
  expect rides_on(log, fob) == [ride]
  expect fob[4..] == blank[4..]
}

test "a ride whose write was torn is written again" {
  (log, blank) = new_fob()
  ride = Ride { dock: 7, minutes: 20 }
  var fob = copy blank
  _ = end_ride(log, edit fob, ride, [:during_write])
  expect rides_on(log, fob) == [ride]
}

// There are only two different rides, so a dock can't take an equal one for a retry.
test "each ride is logged once, however the fob is pulled" (rides: List<(Bool, List<Pull>)>) {
  (log, blank) = new_fob(sectors: rides.size + 2)
  var fob = copy blank, taken = List<Ride>()
  for (is_long, pulls) in rides {
    ride = Ride { dock: 7, minutes: if is_long { 45 } else { 20 } }
    _ = end_ride(log, edit fob, ride, pulls)
    taken.push(ride)
    expect rides_on(log, fob) == taken
  }
}

test "equal rides are still told apart once their numbers wrap around" {
  (log, blank) = new_fob(sectors: 130)
  ride = Ride { dock: 1023, minutes: 1023 }
  var fob = copy blank
  for _ in 0..260 { _ = end_ride(log, edit fob, ride, [:just_after_write]) }
  expect rides_on(log, fob) == List.filled(260, ride)
}
