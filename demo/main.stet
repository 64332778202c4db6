// A dock logs rides on a key fob, and three times the rider pulls the fob away too soon.
import berger { CircularLog }
import ./ride { Entry, Ride, entry_bits }

// A ride's number only has to differ from the one before it, so it can wrap around.
fn next_ride_number(log: CircularLog, fob: [u8]) -> u8 {
  latest = log.latest(fob) else return 0
  Entry.from_bytes(latest).number +% 1
}

type Pull = during_erase | during_write | just_after_write

// These two stand in for the hardware, where an erase sets bits and a write can only clear them.
fn erase(edit fob: [u8], offset: Size, size: Size) { fob[offset..offset + size].fill(0xff) }

fn write(edit fob: [u8], offset: Size, bytes: [u8]) {
  for i, byte in bytes { fob[offset + i] &= byte }
}

// Takes the steps that the log gives, until the fob is pulled away.
fn store(log: CircularLog, edit fob: [u8], entry: [u8], pull: Pull?) {
  steps = log.append(fob, entry)
  if steps.erase_sector is some(sector) {
    if pull == :during_erase {
      erase(edit fob, sector * log.sector_size(), log.sector_size() / 2)
      return Console.print("  pulled while erasing sector {sector}")
    }

    erase(edit fob, sector * log.sector_size(), log.sector_size())
    Console.print("  erased sector {sector}")
  }

  if pull == :during_write {
    write(edit fob, steps.offset, steps.bytes[..2])
    return Console.print("  pulled while writing at {steps.offset}")
  }

  write(edit fob, steps.offset, steps.bytes)
  if pull == :just_after_write {
    Console.print("  pulled before the dock heard that it was written")
  }
}

// After each pull, the rider puts the fob back. The dock can't tell whether its write finished, so
// it looks for the ride before it tries again.
fn log_ride(log: CircularLog, edit fob: [u8], ride: Ride, pulls: [Pull]) {
  // The ride keeps this number on every try, or a retry would look like a new ride.
  entry = Entry { ride, number: next_ride_number(log, fob) }.to_bytes()
  for attempt in 0..=pulls.size {
    Console.print("a ride to dock {ride.dock}")
    if log.latest(fob) is some(latest) and latest == entry[..] {
      return Console.print("  it's already the latest, so there's nothing to write")
    }

    store(log, edit fob, entry, pulls.get(attempt))
    Console.print(
      "  the log has {log.entries(fob).map(stored => Entry.from_bytes(stored).ride.dock)}"
    )
  }
}

fn main() {
  log = CircularLog.new(entry_bits, slot_size: 4, slots_per_sector: 2, sectors: 3)
  var fob = List.filled(log.memory_size(), u8(0xff))

  rides: List<(Ride, List<Pull>)> = [
    (Ride { dock: 412, minutes: 23 }, []),
    (Ride { dock: 77, minutes: 9 }, []),
    (Ride { dock: 130, minutes: 41 }, []),
    (Ride { dock: 8, minutes: 15 }, []),
    (Ride { dock: 56, minutes: 30 }, [:just_after_write]),
    (Ride { dock: 245, minutes: 18 }, []),
    (Ride { dock: 901, minutes: 12 }, [:during_erase]),
    (Ride { dock: 63, minutes: 27 }, [:during_write]),
  ]

  for (ride, pulls) in rides { log_ride(log, edit fob, ride, pulls) }

  if log.latest(fob) is some(entry) {
    ride = Entry.from_bytes(entry).ride
    Console.print("the latest ride was {ride.minutes} minutes, to dock {ride.dock}")
  }
}
