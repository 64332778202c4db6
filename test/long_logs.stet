// Takes large logs from the end of one lap into the next. An argument multiplies their sizes.
import berger { CircularLog, ForeignMemory, plan }

fn entry_for(log: CircularLog, number: Size) -> List<u8> {
  var entry = List.filled(log.entry_size(), u8(0))
  entry.store_le32(0, u32(number))
  entry
}

// Each append reads the whole memory, so the first lap is written here as plain records. The top
// bit of their data is the lap, which is zero.
fn first_lap(log: CircularLog, entry_bits: Size) -> List<u8> {
  layout = plan(entry_bits + 1, 8 * log.slot_size() - entry_bits - 1)
  var memory = List<u8>()
  for number in 0..log.memory_size() / log.slot_size() {
    memory.append(layout.encode(entry_for(log, number)))
    memory.grow_by(log.slot_size() - layout.record_size(), 0xff)
  }

  memory
}

// The entries should be the numbers from `first`, and up to but not including `end`.
fn check_entries(name: Str, log: CircularLog, memory: [u8], first: Size, end: Size) {
  entries = log.entries(memory)
  if entries.size != end - first { panic("{name}: it has {entries.size} entries") }
  for at, entry in entries {
    if entry != entry_for(log, first + at) { panic("{name}: entry {at} is wrong") }
  }
}

fn try_log(entry_bits: Size, slot_size: Size, slots_per_sector: Size, sectors: Size) {
  name = "{sectors} sectors of {slots_per_sector} slots of {slot_size} bytes"
  log = CircularLog.new(entry_bits, slot_size, slots_per_sector, sectors)
  var memory = first_lap(log, entry_bits)
  slots = slots_per_sector * sectors
  check_entries(name, log, memory, 0, slots)

  steps = log.append(memory, entry_for(log, slots))
  if steps.erase_sector != 0 or steps.offset != 0 { panic("{name}: the log didn't go round") }
  memory[..log.sector_size()].fill(0xff)
  memory[..slot_size].copy_from(steps.bytes)
  if log.latest(memory) != entry_for(log, slots) { panic("{name}: the latest entry is wrong") }

  check_entries(name, log, memory, slots_per_sector, slots + 1)

  // The lap now changes a second time, in the very last slot.
  memory[memory.size - slot_size..].copy_from(steps.bytes)
  _ = log.latest(memory) catch ForeignMemory(_) { return Console.print("{name}: ok") }
  panic("{name}: foreign memory was accepted")
}

fn main() {
  scale = if Env.args() is [arg] { arg.to_int() else panic("that isn't a number") } else { 1 }
  try_log(28, 4, 1024, 1024 * scale)
  try_log(28, 64, 65_536 * scale, 2)
  try_log(8 * scale * (1 << 20) - 13, scale * (1 << 20) + 8, 2, 2)
}
