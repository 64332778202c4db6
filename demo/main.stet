// A dock logs rides on a key fob, and three times the rider pulls the fob away too soon.
// dock.stet is the part that a real dock would copy.
import berger { CircularLog }
import ./dock { latest_entry }
import ./ride { Entry, Ride, entry_bits }
import ./simulation { Event, Pull, end_ride }

fn describe(event: Event, log: CircularLog, ride: Ride) -> Text {
  match event {
    :put_on_dock => "a ride to dock {ride.dock}"
    :erased(sector) => "  erased sector {sector}"
    :pulled_while_erasing(sector) => "  pulled while erasing sector {sector}"
    :pulled_while_writing(offset) => "  pulled while writing at {offset}"
    :pulled_after_writing => "  pulled before the dock heard that it was written"
    :left_holding(memory) => {
      docks = log.entries(memory).map(bytes => Entry.from_bytes(bytes).ride.dock)
      "  the log has {docks}"
    }
    :found_already_logged => "  it's already the latest, so there's nothing to write"
  }
}

fn main() {
  log = CircularLog.new(entry_bits, slot_size: 4, slots_per_sector: 2, sectors: 3)
  var fob = List.filled(log.memory_size(), u8(0xff))

  rides: List<(Ride, List<Pull>)> = [
    (Ride { dock: 412, minutes: 23 }, []),
    (Ride { dock: 77, minutes: 9 }, []),
    (Ride { dock: 130, minutes: 41 }, []),
    (Ride { dock: 8, minutes: 15 }, []),
    (Ride { dock: 56, minutes: 30 }, [:just_after_write]),
    (Ride { dock: 245, minutes: 18 }, []),
    (Ride { dock: 901, minutes: 12 }, [:during_erase]),
    (Ride { dock: 63, minutes: 27 }, [:during_write]),
  ]

  for (ride, pulls) in rides {
    for event in end_ride(log, edit fob, ride, pulls) { Console.print(describe(event, log, ride)) }
  }

  if latest_entry(log, fob) is some(Entry { ride, .. }) {
    Console.print("the latest ride was {ride.minutes} minutes, to dock {ride.dock}")
  }
}
