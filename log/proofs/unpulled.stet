// Lemmas about a fob that was never pulled away.

part of berger

// Whether the entries fill every slot up to the latest, and either all of the later sectors or
// none. The other slots are blank.
spec fn Ring.is_packed(self) -> Bool {
  latest = @latest() else return every slot in @slots { slot.is_blank }
  end = @sector_end(latest)
  has_gone_round = @slots[@slots.size - 1].lap is not none
  every slot in 0..@slots.size {
    if slot <= latest or (slot >= end and has_gone_round) {
      @slots[slot].lap is not none
    } else {
      @slots[slot].is_blank
    }
  }
}

proof fn finished_append_stays_packed(before: Ring, after: Ring) {
  spec next = before.next_slot()

  require before.is_packed(), after.has_shape_of(before), after.latest() == next
  require every slot in 0..before.slots.size {
    if next < slot < before.sector_end(next) {
      after.slots[slot].is_blank
    } else {
      slot == next or after.slots[slot] == before.slots[slot]
    }
  }

  claim after.is_packed()
}

proof fn unpulled_fob_is_packed(log: CircularLog, visits: [Visit], memory: [u8]) {
  require log.is_history(visits, memory), every visit in visits { visit.is_finished }
  claim log.ring(memory).is_packed()
  decreases visits.size

  if visits.last() is some(visit) {
    unpulled_fob_is_packed(log, visits[..visits.size - 1], visit.found)
    history_is_kept(log, visits[..visits.size - 1], visit.found)
    if log.append(visit.found, visit.entry) returns steps {
      erased = log.erased(visit.found, steps)
      erase_changes_only_its_sector(log, visit.found, visit.entry, steps, erased)
      write_fills_next_slot(log, visit.found, visit.entry, steps, memory)
      finished_write_adds_its_entry(log.ring(erased), log.ring(memory))
      finished_append_stays_packed(log.ring(visit.found), log.ring(memory))
    }
  } else {
    prove every slot in 0..log.slot_count() { log.ring(memory).slots[slot].is_blank }
  }
}

proof fn one_entry_per_used_slot(slots: [Content], end: Int) {
  require 0 <= end <= slots.size, every slot in slots { slot.is_blank == (slot.lap is none) }
  claim entries_in(slots, 0, end).size == slots[..end].count(slot => not slot.is_blank)
  decreases end

  if end > 0 { one_entry_per_used_slot(slots, end - 1) }
}

proof fn packed_ring_lists_every_entry(ring: Ring) {
  require ring.is_packed()
  claim ring.entries().size == ring.slots.count(slot => not slot.is_blank)

  size = ring.slots.size
  one_entry_per_used_slot(ring.slots, size)
  if ring.latest() is some(latest) {
    end = ring.sector_end(latest)
    sector_is_in_ring(ring, latest)
    no_entries(ring.slots, latest + 1, end)
    entries_split(ring.slots, 0, latest + 1, end)
    entries_split(ring.slots, 0, end, size)
  }
}
