import berger { BadGeometry, CircularLog, EntryBits, SlotTooSmall, plan }

test "a slot needs room for the entry, the log's bit, and a code that catches every tear" {
  expect CircularLog.new(28, 4, 2, 3) succeeds
  expect CircularLog.new(123, 16, 2, 3) succeeds
  expect CircularLog.new(29, 4, 2, 3) fails SlotTooSmall { needed: 5, available: 4 }
  expect CircularLog.new(124, 16, 2, 3) fails SlotTooSmall { needed: 17, available: 16 }
}

test "a slot that's smaller than its entry is refused in the same way" {
  available = each(0..4)
  expect CircularLog.new(28, available, 2, 3) fails SlotTooSmall { needed: 4, available }
}

test "the size that a refusal asks for is the least that the planner accepts" (bits: EntryBits) {
  _ = CircularLog.new(bits, 0, 1, 2) catch SlotTooSmall { needed, .. } {
    expect CircularLog.new(bits, needed, 1, 2) succeeds
    expect CircularLog.new(bits, needed - 1, 1, 2) fails SlotTooSmall { needed, .. }
    expect plan(bits + 1, 8 * needed - bits - 1) succeeds
    expect plan(bits + 1, max(8 * (needed - 1) - bits - 1, 0)) fails
    return
  }

  panic("a slot of no bytes was accepted")
}

test "a log needs two sectors, and a slot in each" {
  expect CircularLog.new(28, 4, 2, each(0, 1)) fails BadGeometry.too_few_sectors
  expect CircularLog.new(28, 4, 0, 3) fails BadGeometry.no_slots
  expect CircularLog.new(28, 4, 1, 2) succeeds
}

test "a log may be as large as any memory, and no larger" {
  expect CircularLog.new(28, 1 << 55, 1, 2).memory_size() == 1 << 56
  expect CircularLog.new(28, 4, 1 << 27, 1 << 27).memory_size() == 1 << 56
  expect CircularLog.new(28, 4, 1 << 27, (1 << 27) + 1) fails BadGeometry.too_large
  expect CircularLog.new(28, 1 << 56, 1 << 56, 1 << 56) fails BadGeometry.too_large
}

test "a log gives its sizes in bytes" {
  log = CircularLog.new(16, 5, 2, 3)
  expect (log.entry_size(), log.slot_size(), log.sector_size(), log.memory_size()) == (2, 5, 10, 30)
}

test "a refusal says what's wrong" {
  expect "{SlotTooSmall { needed: 5, available: 4 }}" == "a slot needs 5 bytes, but has 4"
  expect "{BadGeometry.too_few_sectors}" == "a log needs at least two sectors"
}

fn refusal_of(slot_size: Size, slots_per_sector: Size, sectors: Size) -> Text? {
  _ = CircularLog.new(28, slot_size, slots_per_sector, sectors) catch refusal { return "{refusal}" }
  none
}

test "setting up reports the first thing that's wrong" {
  expect refusal_of(3, 0, 1) == "a log needs at least two sectors"
  expect refusal_of(3, 0, 2) == "a sector needs at least one slot"
  expect refusal_of(3, 1 << 56, 1 << 56) == "a slot needs 4 bytes, but has 3"
  expect refusal_of(4, 1 << 56, 1 << 56) == "the log is larger than any memory can be"
}
