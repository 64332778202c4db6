// Lemmas about what an erase or a write does to a ring's entries.

part of berger

// Whether every entry past the latest one is from the lap before, and in a later sector.
spec fn Ring.is_in_order(self) -> Bool {
  latest = @latest() else return true
  @laps_change_after(latest)
}

spec fn Ring.laps_change_after(self, latest: Int) -> Bool {
  0 <= latest < @slots.size and @slots[latest].lap is not none and every slot in 0..@slots.size {
    @slots[slot].lap is none
      or if slot <= latest {
        @slots[slot].lap == @slots[latest].lap
      } else {
        @slots[slot].lap != @slots[latest].lap and slot >= @sector_end(latest)
      }
  }
}

spec fn Ring.has_shape_of(self, other: Ring) -> Bool {
  @slots_per_sector == other.slots_per_sector and @slots.size == other.slots.size
}

proof fn latest_is_where_laps_change(ring: Ring, latest: Int) {
  require ring.laps_change_after(latest)
  claim ring.latest() == latest
}

proof fn only_rings_in_order_are_accepted(ring: Ring) {
  claim ring.is_foreign() == not ring.is_in_order()
}

proof fn same_entries(a: [Content], b: [Content], start: Int, end: Int) {
  require a.size == b.size, 0 <= start, end <= a.size
  require every slot in start..end { a[slot].entries() == b[slot].entries() }
  claim entries_in(a, start, end) == entries_in(b, start, end)
  decreases max(end, 0)

  if start < end { same_entries(a, b, start, end - 1) }
}

proof fn entries_split(slots: [Content], start: Int, middle: Int, end: Int) {
  require 0 <= start <= middle <= end <= slots.size
  claim entries_in(slots, start, end)
    == entries_in(slots, start, middle) + entries_in(slots, middle, end)
  decreases end

  if middle < end { entries_split(slots, start, middle, end - 1) }
}

proof fn no_entries(slots: [Content], start: Int, end: Int) {
  require 0 <= start, end <= slots.size, every slot in start..end { slots[slot].lap is none }
  claim entries_in(slots, start, end).is_empty()
  decreases max(end, 0)

  if start < end { no_entries(slots, start, end - 1) }
}

// Starting further into the next sector leaves out just the entries that were passed over.
proof fn later_start_drops_oldest(ring: Ring, latest: Int, first: Int, later: Int) {
  require 0 <= latest < ring.slots.size
  require ring.next_sector_start(latest)
    <= first
    <= later
    <= ring.next_sector_start(latest) + ring.slots_per_sector
  claim ring.entries_round(first, latest)
    == entries_in(ring.slots, first, later) + ring.entries_round(later, latest)

  entries_split(
    ring.slots,
    first,
    later,
    if first <= latest { latest + 1 } else { ring.slots.size },
  )
}

proof fn same_entries_round(a: Ring, b: Ring, first: Int, last: Int) {
  require a.has_shape_of(b), 0 <= first <= a.slots.size, 0 <= last < a.slots.size
  require every slot in 0..a.slots.size {
    (if first <= last { slot < first or slot > last } else { last < slot < first })
      or a.slots[slot].entries() == b.slots[slot].entries()
  }

  claim a.entries_round(first, last) == b.entries_round(first, last)
}

proof fn entries_by_latest(ring: Ring, latest: Int) {
  require ring.latest() == latest

  spec start = ring.next_sector_start(latest)
  spec end = start + ring.slots_per_sector
  claim ring.entries() == ring.entries_round(ring.oldest(latest), latest)
  claim 0 <= start <= ring.oldest(latest) <= end <= ring.slots.size
  claim ring.is_latest_sector_full(latest) == not ring.slots[ring.sector_end(latest) - 1].is_blank

  sector_is_in_ring(ring, latest)
}

proof fn listed_entries_are_stored(ring: Ring, latest: Int) {
  require ring.latest() == latest
  claim is_end_of(ring.entries(), ring.stored_entries())
  claim is_end_of(ring.safe_entries(), ring.entries())
  claim if not (ring.is_latest_sector_full(latest) and ring.has_gap_in_next_sector(latest)) {
    ring.entries() == ring.stored_entries()
  }

  start = ring.next_sector_start(latest)
  oldest = ring.oldest(latest)
  entries_by_latest(ring, latest)
  later_start_drops_oldest(ring, latest, start, oldest)
  later_start_drops_oldest(ring, latest, oldest, start + ring.slots_per_sector)
  if not ring.has_gap_in_next_sector(latest) { no_entries(ring.slots, start, oldest) }
}

// Whatever an erase damages is a gap, so the log starts after it, and only loses its oldest
// entries.
proof fn erase_only_drops_oldest(before: Ring, after: Ring) {
  require before.is_in_order(), after.has_shape_of(before)
  require every slot in 0..before.slots.size {
    after.slots[slot] == before.slots[slot]
      or (before.erases(slot) and after.slots[slot].lap is none)
  }

  claim after.is_in_order() and after.latest() == before.latest()
  claim is_end_of(after.entries(), before.entries())
  claim after.safe_entries() == before.safe_entries()
  claim after.next_slot() == before.next_slot() and after.next_lap() == before.next_lap()

  next_slot_follows_latest(before)
  if before.latest() is some(latest) {
    end = before.sector_end(latest)
    sector_is_in_ring(before, latest)
    prove every slot in latest..end { after.slots[slot] == before.slots[slot] }
    latest_is_where_laps_change(after, latest)
    prove after.after_used(latest) == before.after_used(latest)
    entries_by_latest(before, latest)
    entries_by_latest(after, latest)
    same_entries_round(before, after, after.oldest(latest), latest)
    later_start_drops_oldest(before, latest, before.oldest(latest), after.oldest(latest))
  }
}

// Whether `after` is this ring with the next slot written, in a sector that was blank from there
// on.
spec fn Ring.is_written_as(self, after: Ring) -> Bool {
  next = @next_slot()
  after.has_shape_of(self)
    and 0 <= next < @sector_end(next) <= @slots.size
    and (every slot in next..@sector_end(next) { @slots[slot].is_blank })
    and every slot in 0..@slots.size { slot == next or after.slots[slot] == @slots[slot] }
}

// Whether writing the next slot would fill its sector, and so hide entries in the one after it.
spec fn Ring.write_could_hide_entries(self) -> Bool {
  next = @next_slot()
  next + 1 == @sector_end(next) and @has_gap_in_next_sector(next)
}

proof fn torn_write_adds_nothing(before: Ring, after: Ring) {
  spec next = before.next_slot()

  require before.is_in_order(), before.is_written_as(after), after.slots[next].lap is none

  claim after.is_in_order() and after.latest() == before.latest()
  claim is_end_of(after.entries(), before.entries())
  claim if not before.write_could_hide_entries() { after.entries() == before.entries() }

  next_slot_follows_latest(before)
  if before.latest() is some(latest) {
    sector_is_in_ring(before, latest)
    latest_is_where_laps_change(after, latest)
    entries_by_latest(before, latest)
    entries_by_latest(after, latest)
    same_entries_round(before, after, before.next_sector_start(latest), latest)
    listed_entries_are_stored(before, latest)
    listed_entries_are_stored(after, latest)
    prove before.entries() == before.stored_entries()
  }
}

proof fn finished_write_adds_its_entry(before: Ring, after: Ring) {
  spec next = before.next_slot()
  spec entries = before.entries() + [after.slots[next].entry]

  require before.is_in_order(), before.is_written_as(after)
  require after.slots[next].lap == before.next_lap()

  claim after.is_in_order() and after.latest() == next
  claim is_end_of(after.entries(), entries)
  claim if not before.write_could_hide_entries() { after.entries() == entries }

  written_entry_is_last(before, after)
  latest_is_where_laps_change(after, next)
  listed_entries_are_stored(after, next)
}

proof fn written_entry_is_last(before: Ring, after: Ring) {
  spec next = before.next_slot()

  require before.is_in_order(), before.is_written_as(after), after.slots[next].lap is not none

  claim after.entries_round(after.next_sector_start(next), next)
    == before.entries() + [after.slots[next].entry]

  same_entries(before.slots, after.slots, 0, next)
  entries_go_round_to_next_slot(before)
}

// Once the next slot's sector has room, the entries run from its end, round the ring, to that slot.
proof fn entries_go_round_to_next_slot(ring: Ring) {
  spec next = ring.next_slot()
  spec size = ring.slots.size

  require ring.is_in_order(), 0 <= next < ring.sector_end(next) <= size
  require ring.slots[ring.sector_end(next) - 1].is_blank

  claim ring.entries()
    == entries_in(ring.slots, ring.sector_end(next), size) + entries_in(ring.slots, 0, next)

  next_slot_follows_latest(ring)
  if ring.latest() is some(latest) {
    end = ring.after_used(latest)
    start = if end == size { ring.slots_per_sector } else { 0 }
    no_entries(ring.slots, latest + 1, end)
    entries_split(ring.slots, start, latest + 1, end)
  }
}
