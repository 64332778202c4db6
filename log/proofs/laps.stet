// Lemmas about what an erase or a write does to a ring's entries.

part of berger

// Whether every entry past the latest one is from the lap before, and in a later sector.
spec fn Ring.is_in_order(self) -> Bool {
  latest = @latest() else return true
  @laps_change_after(latest)
}

spec fn Ring.laps_change_after(self, latest: Int) -> Bool {
  0 <= latest < @slots.size and @slots[latest].lap is not none and every slot in 0..@slots.size {
    @slots[slot].lap is none
      or if slot <= latest {
        @slots[slot].lap == @slots[latest].lap
      } else {
        @slots[slot].lap != @slots[latest].lap and slot >= @sector_end(latest)
      }
  }
}

spec fn Ring.has_shape_of(self, other: Ring) -> Bool {
  @slots_per_sector == other.slots_per_sector and @slots.size == other.slots.size
}

proof fn latest_is_where_laps_change(ring: Ring, latest: Int) {
  require ring.laps_change_after(latest)
  claim ring.latest() == latest
}

proof fn same_entries(a: [Content], b: [Content], start: Int, end: Int) {
  require a.size == b.size, 0 <= start, end <= a.size
  require every slot in start..end { a[slot].entries() == b[slot].entries() }
  claim entries_in(a, start, end) == entries_in(b, start, end)
  decreases max(end, 0)

  if start < end { same_entries(a, b, start, end - 1) }
}

proof fn entries_split(slots: [Content], start: Int, middle: Int, end: Int) {
  require 0 <= start <= middle <= end <= slots.size
  claim entries_in(slots, start, end)
    == entries_in(slots, start, middle) + entries_in(slots, middle, end)
  decreases end

  if middle < end { entries_split(slots, start, middle, end - 1) }
}

proof fn no_entries(slots: [Content], start: Int, end: Int) {
  require 0 <= start, end <= slots.size, every slot in start..end { slots[slot].lap is none }
  claim entries_in(slots, start, end).is_empty()
  decreases max(end, 0)

  if start < end { no_entries(slots, start, end - 1) }
}

// The entries, if the latest is in this slot, with or without those of the next sector.
spec fn Ring.entries_up_to(self, latest: Int, is_full: Bool) -> [List<u8>] {
  oldest = @sector_end(latest) + if is_full { @slots_per_sector } else { 0 }
  entries_in(@slots, oldest, @slots.size)
    + entries_in(@slots, max(oldest - @slots.size, 0), latest + 1)
}

proof fn entries_by_latest(ring: Ring, latest: Int, is_full: Bool) {
  require ring.latest() == latest, is_full == not ring.slots[ring.sector_end(latest) - 1].is_blank
  claim ring.entries() == ring.entries_up_to(latest, is_full)
  claim is_full == (ring.after_used(latest) == ring.sector_end(latest))
}

// The sector that's erased has already left the log, so however far the erase gets, nothing
// changes.
proof fn erase_changes_nothing(before: Ring, after: Ring) {
  require before.is_in_order(), after.has_shape_of(before)
  require every slot in 0..before.slots.size {
    after.slots[slot] == before.slots[slot]
      or (before.erases(slot) and after.slots[slot].lap is none)
  }

  claim after.is_in_order() and after.entries() == before.entries()
  claim after.next_slot() == before.next_slot() and after.next_lap() == before.next_lap()

  next_slot_follows_latest(before)
  if before.latest() is some(latest) {
    size = before.slots.size
    end = before.sector_end(latest)
    is_full = before.after_used(latest) == end
    oldest = if is_full { end + before.slots_per_sector } else { end }
    sector_is_in_ring(before, latest)
    prove every slot in latest..end { after.slots[slot] == before.slots[slot] }
    latest_is_where_laps_change(after, latest)
    prove after.after_used(latest) == before.after_used(latest)
    same_entries(before.slots, after.slots, oldest, size)
    same_entries(before.slots, after.slots, max(oldest - size, 0), latest + 1)
  }
}

// Whether `after` is this ring with the next slot written, in a sector that was blank from there
// on.
spec fn Ring.is_written_as(self, after: Ring) -> Bool {
  next = @next_slot()
  after.has_shape_of(self)
    and 0 <= next < @sector_end(next) <= @slots.size
    and (every slot in next..@sector_end(next) { @slots[slot].is_blank })
    and every slot in 0..@slots.size { slot == next or after.slots[slot] == @slots[slot] }
}

// The entries of the sector after this slot's.
spec fn Ring.entries_of_next_sector(self, slot: Int) -> [List<u8>] {
  start = if @sector_end(slot) < @slots.size { @sector_end(slot) } else { 0 }
  entries_in(@slots, start, start + @slots_per_sector)
}

proof fn filling_drops_next_sector(ring: Ring, latest: Int) {
  require 0 <= latest < ring.slots.size
  claim ring.entries_up_to(latest, false)
    == ring.entries_of_next_sector(latest) + ring.entries_up_to(latest, true)

  end = ring.sector_end(latest)
  if end < ring.slots.size {
    entries_split(ring.slots, end, end + ring.slots_per_sector, ring.slots.size)
  } else {
    entries_split(ring.slots, 0, ring.slots_per_sector, latest + 1)
  }
}

proof fn torn_write_adds_nothing(before: Ring, after: Ring) {
  spec next = before.next_slot()

  require before.is_in_order(), before.is_written_as(after), after.slots[next].lap is none

  claim after.is_in_order() and after.latest() == before.latest()
  claim is_end_of(after.entries(), before.entries())
  claim if next + 1 < before.sector_end(next) { after.entries() == before.entries() }

  next_slot_follows_latest(before)
  if before.latest() is some(latest) {
    size = before.slots.size
    end = before.sector_end(latest)
    sector_is_in_ring(before, latest)
    was_full = not before.slots[end - 1].is_blank
    is_full = not after.slots[end - 1].is_blank
    oldest = if is_full { end + before.slots_per_sector } else { end }
    latest_is_where_laps_change(after, latest)
    entries_by_latest(before, latest, was_full)
    same_entries(before.slots, after.slots, oldest, size)
    same_entries(before.slots, after.slots, max(oldest - size, 0), latest + 1)
    prove after.entries() == before.entries_up_to(latest, is_full)
    filling_drops_next_sector(before, latest)
  }
}

proof fn finished_write_adds_its_entry(before: Ring, after: Ring) {
  spec next = before.next_slot()
  spec entries = before.entries() + [after.slots[next].entry]

  require before.is_in_order(), before.is_written_as(after)
  require after.slots[next].lap == before.next_lap()

  claim after.is_in_order() and after.latest() == next
  claim is_end_of(after.entries(), entries)
  claim if next + 1 < before.sector_end(next) { after.entries() == entries }

  written_entry_is_last(before, after)
  entries_by_latest(after, next, next + 1 == before.sector_end(next))
  filling_drops_next_sector(after, next)
}

proof fn written_entry_is_last(before: Ring, after: Ring) {
  spec next = before.next_slot()

  require before.is_in_order(), before.is_written_as(after), after.slots[next].lap is not none

  claim after.entries_up_to(next, false) == before.entries() + [after.slots[next].entry]

  size = before.slots.size
  end = before.sector_end(next)
  same_entries(before.slots, after.slots, end, size)
  entries_go_round_to_next_slot(before)
}

// The entries run from the end of the next slot's sector, round the ring, to that slot.
proof fn entries_go_round_to_next_slot(ring: Ring) {
  require ring.is_in_order()

  spec next = ring.next_slot()
  spec size = ring.slots.size
  claim ring.entries()
    == entries_in(ring.slots, ring.sector_end(next), size) + entries_in(ring.slots, 0, next)

  next_slot_follows_latest(ring)
  if ring.latest() is some(latest) {
    end = ring.after_used(latest)
    start = if end == size { ring.slots_per_sector } else { 0 }
    no_entries(ring.slots, latest + 1, end)
    entries_split(ring.slots, start, latest + 1, end)
  }
}
