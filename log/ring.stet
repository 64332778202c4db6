// What a log's memory means, slot by slot. The code is proved to follow this, and the promises are
// proved of it. Nothing here is compiled.

part of berger

spec type Ring { slots: List<Content>, slots_per_sector: Int, sectors: Int }
  claim @slots_per_sector >= 1 and @sectors >= 2 and @slots.size == @sectors * @slots_per_sector
  claim every slot in @slots { slot.lap is none or not slot.is_blank }

spec fn CircularLog.ring(self, memory: [u8]) -> Ring {
  opaque

  require memory.size == @memory_size()
  claim result.slots_per_sector == @slots_per_sector and result.sectors == @sectors
  claim result.slots.size == @slot_count()

  slots = range_list(0, @slot_count()).map(slot => @content_at(memory, slot))
  Ring { slots, slots_per_sector: @slots_per_sector, sectors: @sectors }
}

spec fn CircularLog.accepts(self, memory: [u8]) -> Bool {
  memory.size == @memory_size() and not @ring(memory).is_foreign()
}

spec fn CircularLog.is_foreign(self, memory: [u8]) -> Bool {
  memory.size == @memory_size() and @ring(memory).is_foreign()
}

// Whether these are the steps that append the entry to this memory.
spec fn CircularLog.are_steps_for(self, memory: [u8], entry: [u8], steps: AppendSteps) -> Bool {
  if memory.size != @memory_size() { return false }

  ring = @ring(memory)
  slot = ring.next_slot()
  steps.offset == slot * @slot_size()
    and (steps.erase_sector is not none) == ring.needs_erase(slot)
    and (if steps.erase_sector is some(sector) { sector * @slots_per_sector == slot } else { true })
    and steps.bytes.size == @slot_size()
    and @format.content(steps.bytes).lap == ring.next_lap()
    and @format.content(steps.bytes).entry == entry
    and @format.is_safe_to_tear(steps.bytes)
}

spec fn CircularLog.content_at(self, memory: [u8], slot: Int) -> Content {
  @format.content(@bytes_at(memory, slot))
}

spec fn CircularLog.bytes_at(self, memory: [u8], slot: Int) -> [u8] {
  opaque

  claim result.size == @slot_size()

  start = slot * @slot_size()
  is_inside = 0 <= start and start + @slot_size() <= memory.size
  if is_inside { memory[start..start + @slot_size()] } else { repeated_byte(0xff, @slot_size()) }
}

// The first slot of the sector that this slot is in.
spec fn sector_start(slot: Int, slots_per_sector: Int) -> Int {
  opaque

  require slots_per_sector >= 1

  slot / slots_per_sector * slots_per_sector
}

// The slot after the last one of the sector that this slot is in.
spec fn Ring.sector_end(self, slot: Int) -> Int {
  sector_start(slot, @slots_per_sector) + @slots_per_sector
}

// Whether the lap differs between two entries of one sector, or changes more than once.
spec fn Ring.is_foreign(self) -> Bool {
  opaque

  any first in 0..@slots.size {
    any second in first + 1..@slots.size {
      laps_differ(@slots[first], @slots[second])
        and (second < @sector_end(first)
          or any third in second + 1..@slots.size { laps_differ(@slots[second], @slots[third]) })
    }
  }
}

spec fn laps_differ(a: Content, b: Content) -> Bool {
  a.lap is not none and b.lap is not none and a.lap != b.lap
}

// The slot of the last entry before the lap changes.
spec fn Ring.latest(self) -> Int? {
  opaque

  claim (result is none) == every slot in @slots { slot.lap is none }
  claim if result is some(latest) { 0 <= latest < @slots.size and @slots[latest].lap is not none }

  first = @slots.find_where(slot => slot.lap is not none) else return none
  change = @slots.find_where(slot => slot.lap is not none and slot.lap != @slots[first].lap)
  @slots[..change else @slots.size].find_last_where(slot => slot.lap is not none)
}

// Whether the entries before a slot are all from one lap, and this is the last of them. It's none
// if there are no such entries.
spec fn Ring.is_last_of_one_lap(self, last: Position?, end: Int) -> Bool {
  0 <= end <= @slots.size
    and (if last is some(found) {
      found.slot < end and found.lap == @slots[found.slot].lap
    } else {
      true
    })
    and every slot in 0..end {
      @slots[slot].lap is none
        or (last is some(found) and slot <= found.slot and @slots[slot].lap == found.lap)
    }
}

spec fn Ring.latest_entry(self) -> List<u8>? { @slots[try @latest()].entry }

// The slot after the last used one in a range, or its start if it's all blank.
spec fn Ring.end_of_used(self, start: Int, end: Int) -> Int {
  opaque

  require 0 <= start <= end <= @slots.size
  claim start <= result <= end and (result == start or not @slots[result - 1].is_blank)
  claim every slot in result..end { @slots[slot].is_blank }
  decreases end

  if start == end or not @slots[end - 1].is_blank { end } else { @end_of_used(start, end - 1) }
}

// The slot after the last used one in the latest entry's sector.
spec fn Ring.after_used(self, latest: Int) -> Int {
  require 0 <= latest < @slots.size

  @end_of_used(latest + 1, max(latest + 1, min(@sector_end(latest), @slots.size)))
}

spec fn Ring.next_slot(self) -> Int {
  latest = @latest() else return 0
  if @after_used(latest) < @slots.size { @after_used(latest) } else { 0 }
}

spec fn Ring.next_lap(self) -> Lap? {
  latest = @latest() else return Lap.even
  lap = try @slots[latest].lap
  if @after_used(latest) < @slots.size { lap } else { lap.next() }
}

// Whether the slot starts a sector that isn't all blank.
spec fn Ring.needs_erase(self, slot: Int) -> Bool {
  0 <= slot <= @slots.size - @slots_per_sector
    and slot == sector_start(slot, @slots_per_sector)
    and @end_of_used(slot, slot + @slots_per_sector) > slot
}

spec fn Ring.entries(self) -> [List<u8>] {
  opaque

  latest = @latest() else return []
  @entries_round(@oldest(latest), latest)
}

// All of the readable entries, starting with the next sector's.
spec fn Ring.stored_entries(self) -> [List<u8>] {
  latest = @latest() else return []
  @entries_round(@next_sector_start(latest), latest)
}

// The same, without the next sector's once the latest entry's is full. No erase can have begun on
// these.
spec fn Ring.safe_entries(self) -> [List<u8>] {
  latest = @latest() else return []
  @entries_round(
    @next_sector_start(latest) + if @is_latest_sector_full(latest) { @slots_per_sector } else { 0 },
    latest,
  )
}

// Whether the sector after this slot's has an entry, and then a slot that has none.
spec fn Ring.has_gap_in_next_sector(self, slot: Int) -> Bool {
  start = @next_sector_start(slot)
  end = start + @slots_per_sector
  0 <= start and end <= @slots.size and any gap in start..end {
    @slots[gap].lap is none and any earlier in start..gap { @slots[earlier].lap is not none }
  }
}

// The first slot of the sector after this slot's.
spec fn Ring.next_sector_start(self, slot: Int) -> Int {
  if @sector_end(slot) < @slots.size { @sector_end(slot) } else { 0 }
}

// Whether the latest entry's sector has no slot left.
spec fn Ring.is_latest_sector_full(self, latest: Int) -> Bool {
  require 0 <= latest < @slots.size

  @after_used(latest) == @sector_end(latest)
}

// The slot after the last one in a range that has no entry, or its start if they all have one.
spec fn Ring.after_last_gap(self, start: Int, end: Int) -> Int {
  opaque

  require 0 <= start <= end <= @slots.size
  claim start <= result <= end and (result == start or @slots[result - 1].lap is none)
  claim every slot in result..end { @slots[slot].lap is not none }
  decreases end

  if start == end or @slots[end - 1].lap is none { end } else { @after_last_gap(start, end - 1) }
}

// The slot that the entries are listed from.
spec fn Ring.oldest(self, latest: Int) -> Int {
  require 0 <= latest < @slots.size

  start = @next_sector_start(latest)
  if @is_latest_sector_full(latest) {
    @after_last_gap(start, start + @slots_per_sector)
  } else {
    start
  }
}

// The entries from one slot up to and including another, going round the end if need be.
spec fn Ring.entries_round(self, first: Int, last: Int) -> [List<u8>] {
  if first <= last { return entries_in(@slots, first, last + 1) }
  entries_in(@slots, first, @slots.size) + entries_in(@slots, 0, last + 1)
}

spec fn entries_in(slots: [Content], start: Int, end: Int) -> [List<u8>] {
  decreases max(end, 0)

  if not (0 <= start < end <= slots.size) { return [] }
  entries_in(slots, start, end - 1) + slots[end - 1].entries()
}

spec fn Content.entries(self) -> [List<u8>] {
  if @lap is none { [] } else { [@entry] }
}
