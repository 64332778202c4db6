// What a real dock would copy: how to log a ride just once, though the fob may be pulled away at
// any time. README.md has the rest of what a dock has to do, such as reading back each append.

import berger { AppendSteps, CircularLog }
import ./ride { Entry, Ride }

// The dock's hardware. An erase or a write that answers :pulled may have done none, some or all of
// its work.
pub port Fob {
  // Gives all of the memory, once the fob is on the dock and a read of it has finished.
  read() -> List<u8>
  erase(sector: Size) -> done | pulled
  write(offset: Size, bytes: [u8]) -> done | pulled
}

// A ride is already logged if its write finished just before a pull.
pub type Outcome = written | already_logged

// After each pull, the rider puts the fob back. The dock can't tell whether its write finished, so
// it looks for the ride before it tries again.
pub fn log_ride(log: CircularLog, ride: Ride) -> Outcome {
  var memory = Fob.read()

  // The ride keeps this number on every try, or a retry would look like a new ride.
  entry = Entry { ride, number: next_ride_number(log, memory) }
  while latest_entry(log, memory) != entry {
    if take_steps(log.append(memory, entry.to_bytes())) { return :written }
    memory = Fob.read()
  }

  :already_logged
}

// A ride's number only has to differ from the one before it, so it can wrap around.
fn next_ride_number(log: CircularLog, memory: [u8]) -> u8 {
  latest = latest_entry(log, memory) else return 0
  latest.number +% 1
}

pub fn latest_entry(log: CircularLog, memory: [u8]) -> Entry? {
  log.latest(memory).map(bytes => Entry.from_bytes(bytes))
}

// Returns false if the fob was pulled away before the dock heard that the steps had finished.
fn take_steps(steps: AppendSteps) -> Bool {
  if steps.erase_sector is some(sector) and Fob.erase(sector) is :pulled { return false }
  Fob.write(steps.offset, steps.bytes) is :done
}
