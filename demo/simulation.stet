// Stands in for a fob and its rider, who pulls it away as scripted.

import berger { CircularLog }
import ./dock { Fob, log_ride }
import ./ride { Ride }

pub type Pull = during_erase | during_write | just_after_write

// What happens while a ride is logged. A try that took steps ends with the memory that it left.
pub type Event =
  | put_on_dock
  | erased(Size)
  | pulled_while_erasing(Size)
  | pulled_while_writing(Size)
  | pulled_after_writing
  | left_holding(List<u8>)
  | found_already_logged

// Has the dock log a ride on a fob with this memory. Each try is cut off by the next of the pulls.
pub fn end_ride(log: CircularLog, edit memory: List<u8>, ride: Ride, pulls: [Pull]) -> List<Event> {
  var fob = ScriptedFob { memory, sector_size: log.sector_size(), pulls }
  outcome = with Fob = edit fob { log_ride(log, ride) }
  if outcome is :already_logged { fob.events.push(:found_already_logged) }
  memory = fob.memory
  fob.events
}

type ScriptedFob {
  memory: List<u8>,
  sector_size: Size,
  pulls: List<Pull>,
  tries: Size = 0,
  events: List<Event> = [],
}

ScriptedFob is Fob {
  fn read(edit self) -> List<u8> {
    @tries += 1
    @events.push(:put_on_dock)
    @memory
  }

  fn erase(edit self, sector: Size) -> Fob.erase {
    start = sector * @sector_size
    if @pull() == :during_erase {
      @memory[start..start + @sector_size / 2].fill(0xff)
      @end_try(:pulled_while_erasing(sector))
      return :pulled
    }

    @memory[start..start + @sector_size].fill(0xff)
    @events.push(:erased(sector))
    :done
  }

  fn write(edit self, offset: Size, bytes: [u8]) -> Fob.write {
    if @pull() == :during_write {
      @clear_bits(offset, bytes[..2])
      @end_try(:pulled_while_writing(offset))
      return :pulled
    }

    @clear_bits(offset, bytes)
    if @pull() == :just_after_write {
      @end_try(:pulled_after_writing)
      return :pulled
    }

    @end_try()
    :done
  }
}

// How this try is cut off, if it is.
fn ScriptedFob.pull(self) -> Pull? { @pulls.get(@tries - 1) }

// A write can only clear bits.
fn ScriptedFob.clear_bits(edit self, offset: Size, bytes: [u8]) {
  for i, byte in bytes { @memory[offset + i] &= byte }
}

fn ScriptedFob.end_try(edit self, pulled: Event? = none) {
  if pulled is some(event) { @events.push(event) }
  @events.push(:left_holding(@memory))
}
