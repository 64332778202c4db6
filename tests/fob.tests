// A fob that holds a log of numbers, and stands in for the hardware.

import berger { AppendSteps, CircularLog, ForeignMemory }
import ./helpers { blank, number_data, with_missed, zero_positions }

pub data Fob { log: CircularLog, entry_bits: Size, memory: List<u8> }

pub fn Fob.new(
  entry_bits: Size = 28,
  slot_size: Size = 4,
  slots_per_sector: Size = 2,
  sectors: Size = 3,
) -> Fob {
  log = CircularLog.new(entry_bits, slot_size, slots_per_sector, sectors)
  Fob { log, entry_bits, memory: blank(slot_size * slots_per_sector * sectors) }
}

pub fn Fob.steps_for(self, number: Int) -> AppendSteps {
  @log.append(@memory, number_data(number, @entry_bits))
}

// Appends a number, and returns the sector that was erased and the offset that was written at.
pub fn Fob.append(edit self, number: Int) -> (Int?, Int) {
  steps = @steps_for(number)
  @take_steps(steps)
  (steps.erase_sector, steps.offset)
}

// Like append, but the write misses one bit.
pub fn Fob.append_torn(edit self, number: Int) -> (Int?, Int) {
  steps = @steps_for(number)
  torn = with_missed(steps.bytes, zero_positions(steps.bytes)[..1])
  @take_steps(AppendSteps { ..steps, bytes: torn })
  (steps.erase_sector, steps.offset)
}

pub fn Fob.append_up_to(edit self, last: Int) {
  for number in 1..=last { _ = @append(number) }
}

pub fn Fob.entries(self) -> List<Int> { @log.entries(@memory).map(entry => number_in(entry)) }

pub fn Fob.latest(self) -> Int? { @log.latest(@memory).map(entry => number_in(entry)) }

// Every call has to refuse the memory as not this log's, and leave the caller's buffer as it was.
pub fn Fob.expect_refused(self) {
  entry = number_data(1, @entry_bits)
  expect @log.entries(@memory) fails ForeignMemory {}
  expect @log.latest(@memory) fails ForeignMemory {}
  expect @log.append(@memory, entry) fails ForeignMemory {}

  var latest = List.filled(entry.size, u8(7)), bytes = List.filled(@log.slot_size(), u8(7))
  var scratch = blank(@log.slot_size())
  expect @log.latest_into(@memory, edit latest, edit scratch) fails ForeignMemory {}
  expect @log.append_into(@memory, entry, edit bytes, edit scratch) fails ForeignMemory {}
  expect (latest + bytes).all(byte => byte == 7)
}

pub fn Fob.take_steps(edit self, steps: AppendSteps) {
  if steps.erase_sector is some(sector) { @erase(sector) }
  @write(steps.offset, steps.bytes)
}

// The bytes that one erase sets.
pub fn Fob.sector(self, sector: Size) -> edit [u8] {
  @memory[sector * @log.sector_size()..(sector + 1) * @log.sector_size()]
}

pub fn Fob.erase(edit self, sector: Size) { @sector(sector).fill(0xff) }

// Writes one slot, which has to be blank.
pub fn Fob.write(edit self, offset: Size, bytes: [u8]) {
  edit slot = @memory[offset..offset + @log.slot_size()]
  expect slot == blank(bytes.size)
  slot.copy_from(bytes)
}

fn number_in(entry: [u8]) -> Int { Int(entry.load_le64_padded()) }
