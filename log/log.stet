// A circular log that survives a cut-off write or erase.
//
// Slots are written in order, and each entry says whether it's from an even or an odd lap of the
// memory. So the memory has this lap's entries and then the last lap's, and the latest entry is the
// one before the lap changes. A cut-off write or erase can't make an entry or change one, since
// both leave ones where a record has zeros, and every tear is caught.
// The lap only changes once, and between sectors. Other memory is refused, as it could lose an
// append.

part of berger

// The largest Size, so no memory that a caller could pass is longer.
const max_memory_size = 1 << 56

// The shape of a log: a row of equal sectors, each a row of equal slots. It holds no state, and
// isn't stored in the memory, so a writer and its readers must agree on it.
pub type CircularLog { format: SlotFormat, slots_per_sector: Size, sectors: Size }
  claim @slots_per_sector >= 1 and @sectors >= 2
  claim @sectors * @slots_per_sector * @format.size <= max_memory_size

// Why sectors and slots can't make up a log.
pub type BadGeometry = too_few_sectors | no_slots | too_large

BadGeometry is Shown {
  fn text(self) -> Text {
    match self {
      :too_few_sectors => "a log needs at least two sectors"
      :no_slots => "a sector needs at least one slot"
      :too_large => "the log is larger than any memory can be"
    }
  }
}

// The memory has entries in an order that no appends to blank memory could have left, so something
// else wrote it. Not all such memory can be told from a log.
pub data ForeignMemory {}

ForeignMemory is Shown {
  fn text(self) -> Text { "the memory isn't this log's" }
}

// The steps of an append. First erase the sector, if there is one, and only once that has finished,
// write the bytes at the offset. If either is cut off, read the memory and ask again.
pub data AppendSteps { erase_sector: Size?, offset: Size, bytes: List<u8> }

// The same steps, without the bytes.
pub data Placement { erase_sector: Size?, offset: Size }

// A slot's number, counting through all of the sectors, and the lap on which it's written.
data Position { slot: Size, lap: Lap }

// The last entry before the lap changes, and the slot of the first entry after that, if there's
// one. The check for foreign memory goes on from that slot, so that no slot is read twice.
data LapEnd { latest: Position, change: Size? }

// Sets up a log whose slots are `slot_size` bytes long.
pub fn CircularLog.new(
  entry_bits: EntryBits,
  slot_size: Size,
  slots_per_sector: Size,
  sectors: Size,
) -> CircularLog fails BadGeometry | SlotTooSmall {
  spec needed_size = slot_size_needed(entry_bits)
  spec memory_size = sectors * slots_per_sector * slot_size
  claim succeeds
    == (sectors >= 2
      and slots_per_sector >= 1
      and slot_size >= needed_size
      and memory_size <= 1 << 56)
  claim if fails SlotTooSmall { needed, .. } { needed == needed_size }
  claim if succeeds {
    result.format.entry_bits() == entry_bits
      and result.slot_size() == slot_size
      and result.slots_per_sector == slots_per_sector
      and result.sectors == sectors
  }

  claim never panics
  claim terminates

  if sectors < 2 { fail BadGeometry.too_few_sectors }
  if slots_per_sector == 0 { fail BadGeometry.no_slots }

  format = SlotFormat.new(entry_bits, slot_size)
  if slots_per_sector > max_memory_size / slot_size / sectors { fail BadGeometry.too_large }
  CircularLog { format, slots_per_sector, sectors }
}

// The number of bytes that hold an entry.
pub fn CircularLog.entry_size(self) -> Size { @format.entry_size() }

// The number of bytes in a slot, with its padding.
pub fn CircularLog.slot_size(self) -> Size { @format.size }

// The number of bytes that one erase sets to ones.
pub fn CircularLog.sector_size(self) -> Size { @slots_per_sector * @slot_size() }

// The number of bytes in all of the sectors.
pub fn CircularLog.memory_size(self) -> Size { @sectors * @sector_size() }

// Returns the log's entries, oldest first. An entry stays until it's erased, unless a cut-off erase
// could have destroyed a later one.
pub fn CircularLog.entries(self, memory: [u8]) -> List<List<u8>> fails WrongSize | ForeignMemory {
  claim succeeds == @accepts(memory)
  claim (fails WrongSize(_)) == (memory.size != @memory_size())
  claim if succeeds { result == @ring(memory).entries() }
  claim never panics
  claim terminates

  check_size(memory, @memory_size())
  var scratch = List.filled(@slot_size(), u8(0))
  latest = @latest_unless_foreign(memory, edit scratch) else return []
  @entries_round(memory, @oldest_slot(memory, latest.slot, edit scratch), latest.slot)
}

// Returns the latest entry, or none if the log has no entries.
pub fn CircularLog.latest(self, memory: [u8]) -> List<u8>? fails WrongSize | ForeignMemory {
  claim succeeds == @accepts(memory)
  claim (fails WrongSize(_)) == (memory.size != @memory_size())
  claim if succeeds { result == @ring(memory).latest_entry() }
  claim never panics
  claim terminates

  // latest_into checks this too, but only after we've made room for a slot, which may be huge.
  check_size(memory, @memory_size())
  var entry = List.filled(@entry_size(), u8(0)), scratch = List.filled(@slot_size(), u8(0))
  if @latest_into(memory, edit entry, edit scratch) { entry } else { none }
}

// Like latest, but fills a buffer of the caller's, or returns false. That or a failure leaves the
// buffer as it was. `scratch` is room to work in, as long as a slot.
pub fn CircularLog.latest_into(self, memory: [u8], edit entry: [u8], edit scratch: [u8]) -> Bool
    fails WrongSize | ForeignMemory {
  spec has_buffers = (old entry).size == @entry_size() and (old scratch).size == @slot_size()
  claim succeeds == (@accepts(memory) and has_buffers)
  claim (fails WrongSize(_)) == (memory.size != @memory_size() or not has_buffers)
  claim if succeeds {
    @ring(memory).latest_entry() == if result { entry } else { none }
  }

  claim if fails or not result { entry == old entry }
  claim never panics
  claim terminates
  claim never allocates

  check_size(memory, @memory_size())
  check_size(entry, @entry_size())
  check_size(scratch, @slot_size())

  latest = @latest_unless_foreign(memory, edit scratch) else return false

  // The search read on past the latest entry, so this puts it back in `scratch`. Its lap is known.
  _ = @format.read(@slot(memory, latest.slot), edit scratch)
  entry.copy_from(scratch[..entry.size])
  true
}

// Returns the steps that add an entry to the log. It's the caller who takes them.
pub fn CircularLog.append(self, memory: [u8], entry: [u8]) -> AppendSteps
    fails WrongSize | DataTooWide | ForeignMemory {
  claim succeeds == (@accepts(memory) and @format.fits(entry))
  claim (fails ForeignMemory(_)) == (@is_foreign(memory) and @format.fits(entry))
  claim if succeeds { @are_steps_for(memory, entry, result) }
  claim never panics
  claim terminates

  // append_into checks this too, but only after we've made room for a slot, which may be huge.
  check_size(memory, @memory_size())
  var bytes = List.filled(@slot_size(), u8(0)), scratch = List.filled(@slot_size(), u8(0))
  placement = @append_into(memory, entry, edit bytes, edit scratch)
  AppendSteps { erase_sector: placement.erase_sector, offset: placement.offset, bytes }
}

// Like append, but puts the bytes to write in a buffer of the caller's, which a failure leaves as
// it was. `scratch` is room to work in. Both are as long as a slot.
pub fn CircularLog.append_into(
  self,
  memory: [u8],
  entry: [u8],
  edit bytes: [u8],
  edit scratch: [u8],
) -> Placement fails WrongSize | DataTooWide | ForeignMemory {
  spec has_buffers = (old bytes).size == @slot_size() and (old scratch).size == @slot_size()
  claim succeeds == (@accepts(memory) and @format.fits(entry) and has_buffers)
  claim (fails ForeignMemory(_)) == (@is_foreign(memory) and @format.fits(entry) and has_buffers)
  claim if succeeds {
    @are_steps_for(memory, entry, AppendSteps {
      erase_sector: result.erase_sector,
      offset: result.offset,
      bytes,
    })
  }

  claim if fails { bytes == old bytes }
  claim never panics
  claim terminates
  claim never allocates

  check_size(memory, @memory_size())
  check_size(bytes, @slot_size())
  check_size(scratch, @slot_size())
  @format.check_entry(entry)

  next = @next_position(memory, @latest_unless_foreign(memory, edit scratch))
  @format.write(entry, next.lap, edit bytes, edit scratch)
  Placement { erase_sector: @sector_to_erase(memory, next.slot), offset: next.slot * @slot_size() }
}

// Returns where the latest entry is, or none if there are no entries. Every call that reads the log
// starts here, so they all refuse the same memory.
fn CircularLog.latest_unless_foreign(self, memory: [u8], edit scratch: [u8]) -> Position?
    fails ForeignMemory {
  require memory.size == @memory_size(), scratch.size == @slot_size()

  spec ring = @ring(memory)
  claim fails == ring.is_foreign()
  claim if succeeds { result?.slot == ring.latest() }
  claim if succeeds and result is some(found) {
    found.slot < @slot_count() and found.lap == ring.slots[found.slot].lap
  }

  LapEnd { latest, change } = @find_lap_end(memory, edit scratch) else return none
  if change is some(slot) and @is_foreign_change(memory, latest, slot, edit scratch) {
    fail ForeignMemory {}
  }

  latest
}

// Follows the entries from the first slot until the lap changes. Returns none if there are none.
fn CircularLog.find_lap_end(self, memory: [u8], edit scratch: [u8]) -> LapEnd? {
  require memory.size == @memory_size(), scratch.size == @slot_size()

  spec ring = @ring(memory)
  claim ring.is_last_of_one_lap(result?.latest, result?.change else @slot_count())
  claim if result is some(end) and end.change is some(slot) {
    slot < @slot_count() and ring.slots[slot].lap == end.latest.lap.next()
  }

  var latest: Position? = none
  for slot in 0..@slot_count() {
    invariant ring.is_last_of_one_lap(latest, slot)

    lap = @format.read(@slot(memory, slot), edit scratch) else continue
    if latest is some(earlier) and earlier.lap != lap {
      return LapEnd { latest: earlier, change: slot }
    }

    latest = Position { slot, lap }
  }

  LapEnd { latest: try latest, change: none }
}

// Whether the log couldn't have left this change of lap, as it makes just one, between sectors.
fn CircularLog.is_foreign_change(
  self,
  memory: [u8],
  latest: Position,
  change: Size,
  edit scratch: [u8],
) -> Bool {
  require memory.size == @memory_size(), scratch.size == @slot_size()

  @sector_of(latest.slot) == @sector_of(change)
    or @has_lap_after(memory, change, latest.lap, edit scratch)
}

// Whether any slot after this one has an entry from the lap.
fn CircularLog.has_lap_after(self, memory: [u8], slot: Size, lap: Lap, edit scratch: [u8]) -> Bool {
  require memory.size == @memory_size(), scratch.size == @slot_size()
  claim result == any later in slot + 1..@slot_count() { @ring(memory).slots[later].lap == lap }

  for later in slot + 1..@slot_count() {
    if @format.read(@slot(memory, later), edit scratch) == lap { return true }
  }

  false
}

// The slot that the entries are listed from. The oldest are in the sector after the latest entry's.
fn CircularLog.oldest_slot(self, memory: [u8], latest: Size, edit scratch: [u8]) -> Size {
  require memory.size == @memory_size(), latest < @slot_count(), scratch.size == @slot_size()
  proved require @ring(memory).latest() == latest
  claim result == @ring(memory).oldest(latest) and result <= @slot_count()

  proof sector_is_in_ring(@ring(memory), latest)
  sector = @sector_of(latest)

  // Once a sector is full, the next may be half erased. An entry that the erase damaged looks just
  // like a torn write, so what's before such a slot is left out, or the history could have a hole.
  if @is_sector_full(memory, sector) {
    @after_last_gap(memory, @sector_after(sector), edit scratch)
  } else {
    @first_slot(@sector_after(sector))
  }
}

// The entries from one slot up to and including another, going round the end if need be.
fn CircularLog.entries_round(self, memory: [u8], first: Size, last: Size) -> List<List<u8>> {
  require memory.size == @memory_size(), last < @slot_count()
  claim result == @ring(memory).entries_round(first, last)

  if first <= last { return @entries_between(memory, first, last + 1) }
  @entries_between(memory, first, @slot_count()) + @entries_between(memory, 0, last + 1)
}

fn CircularLog.entries_between(self, memory: [u8], start: Size, end: Size) -> List<List<u8>> {
  require memory.size == @memory_size(), end <= @slot_count()
  claim result == entries_in(@ring(memory).slots, start, end)

  var entries = List<List<u8>>(), scratch = List.filled(@slot_size(), u8(0))
  for slot in start..end {
    if @format.read(@slot(memory, slot), edit scratch) is not none {
      entries.push(copy scratch[..@entry_size()])
    }
  }

  entries
}

// Where the next entry goes. That's the start of a sector unless the latest entry's has a slot
// left.
fn CircularLog.next_position(self, memory: [u8], latest: Position?) -> Position {
  spec ring = @ring(memory)

  require memory.size == @memory_size()
  proved require latest?.slot == ring.latest()
  proved require if latest is some(found) { found.lap == ring.slots[found.slot].lap }

  claim result.slot == ring.next_slot() and result.lap == ring.next_lap()

  some(last) = latest else return Position { slot: 0, lap: :even }
  proof sector_is_in_ring(ring, last.slot)
  slot = @end_of_used(memory, @sector_of(last.slot))
  if slot < @slot_count() {
    Position { slot, lap: last.lap }
  } else {
    Position { slot: 0, lap: last.lap.next() }
  }
}

// A sector has to be all blank before its first slot is written.
fn CircularLog.sector_to_erase(self, memory: [u8], slot: Size) -> Size? {
  require memory.size == @memory_size(), slot < @slot_count()
  claim (result is not none) == @ring(memory).needs_erase(slot)
  claim if result is some(sector) { sector < @sectors and @first_slot(sector) == slot }

  sector = @sector_of(slot)
  if slot == @first_slot(sector) and @end_of_used(memory, sector) > slot { sector } else { none }
}

fn CircularLog.is_sector_full(self, memory: [u8], sector: Size) -> Bool {
  require memory.size == @memory_size(), sector < @sectors

  @end_of_used(memory, sector) == @first_slot(sector + 1)
}

// Returns the slot after the sector's last used one, or its first slot if it's all blank.
fn CircularLog.end_of_used(self, memory: [u8], sector: Size) -> Size {
  require memory.size == @memory_size(), sector < @sectors
  claim result
    == @ring(memory).end_of_used(@first_slot(sector), @first_slot(sector) + @slots_per_sector)

  for slot in reverse @first_slot(sector)..@first_slot(sector + 1) {
    if not is_blank(@slot(memory, slot)) { return slot + 1 }
  }

  @first_slot(sector)
}

// Returns the slot after the sector's last one that has no entry, or its first if they all have
// one.
fn CircularLog.after_last_gap(self, memory: [u8], sector: Size, edit scratch: [u8]) -> Size {
  require memory.size == @memory_size(), sector < @sectors, scratch.size == @slot_size()
  claim result
    == @ring(memory).after_last_gap(@first_slot(sector), @first_slot(sector) + @slots_per_sector)

  for slot in reverse @first_slot(sector)..@first_slot(sector + 1) {
    if @format.read(@slot(memory, slot), edit scratch) is none { return slot + 1 }
  }

  @first_slot(sector)
}

fn CircularLog.sector_of(self, slot: Size) -> Size { slot / @slots_per_sector }

fn CircularLog.sector_after(self, sector: Size) -> Size {
  if sector + 1 < @sectors { sector + 1 } else { 0 }
}

fn CircularLog.first_slot(self, sector: Size) -> Size { sector * @slots_per_sector }

fn CircularLog.slot_count(self) -> Size { @first_slot(@sectors) }

fn CircularLog.slot(self, memory: [u8], slot: Size) -> [u8] {
  require memory.size == @memory_size(), slot < @slot_count()
  claim result.size == @slot_size() and @format.content(result) == @ring(memory).slots[slot]

  proof slot_is_in_ring(self, memory, slot)
  memory[slot * @slot_size()..slot * @slot_size() + @slot_size()]
}
