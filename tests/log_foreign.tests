// Memory that the log didn't write.

import berger { DataTooWide, ForeignMemory, WrongSize }
import random
import ./fob { Fob }
import ./helpers { blank, from_hex, random_data, to_bits }
import ./shape { Shape }

fn fob_holding(hex: Str) -> Fob { Fob { ..Fob.new(), memory: from_hex(hex) } }

const never_erased = "d2bf1e76 e03ea8a7 7364c587 f38ff93f 738d717d 843e7347"

test "a fob that wasn't erased first is refused" { fob_holding(never_erased).expect_refused() }

test "the lap can't change within a sector" {
  fob_holding("0080fbff 0100fffd ffffffff ffffffff ffffffff ffffffff").expect_refused()
}

test "the lap can't change twice, even between sectors" {
  fob_holding("0080fbff ffffffff 0100fffd ffffffff 0080efff ffffffff").expect_refused()
}

test "a wrong size, or an entry that's too wide, is reported first" {
  Fob { log, memory, .. } = fob_holding(never_erased)
  expect log.entries(memory[..23]) fails WrongSize { expected: 24, actual: 23 }
  expect log.latest(memory[..23]) fails WrongSize { expected: 24, actual: 23 }
  expect log.append(memory[..23], [1, 0, 0, 0]) fails WrongSize { expected: 24, actual: 23 }
  expect log.append(memory, [1, 0, 0]) fails WrongSize { expected: 4, actual: 3 }
  expect log.append(memory, u32(1 << 28).le_bytes()) fails DataTooWide { data_bits: 28 }

  var buffer = [u8(0); 4], scratch = [u8(0); 4], short = [u8(0); 3]
  expect log.latest_into(memory, edit short, edit scratch) fails WrongSize(_)
  expect log.latest_into(memory, edit buffer, edit short) fails WrongSize(_)
  expect log.append_into(memory, [1, 0, 0, 0], edit short, edit scratch) fails WrongSize(_)
  expect log.append_into(memory, [1, 0, 0, 0], edit buffer, edit short) fails WrongSize(_)
  expect log.append_into(memory, [0, 0, 0, 0x10], edit buffer, edit scratch) fails DataTooWide(_)
}

expect "{ForeignMemory {}}" == "the memory isn't this log's"

test "a lap that changes once, between sectors, is the log's own" {
  var fob = Fob.new()
  fob.append_up_to(7)
  expect fob.memory == from_hex("0100fffd ffffffff 0080efff 0080dfff 0080bfff 00807fff")
  expect fob.entries() == [3, 4, 5, 6, 7]
  expect fob.steps_for(8).bytes == from_hex("0100fffb")
  expect fob.append(8) == (none, 4)
}

test "memory with no readable entry is accepted" {
  var fob = fob_holding("00".repeat(24))
  expect fob.entries() == []
  expect fob.steps_for(1).bytes == from_hex("0080fbff")
  expect fob.append(1) == (0, 0)
  expect fob.entries() == [1]
}

// The README warns of this.
test "foreign memory that looks like a log lists entries that nobody wrote" {
  var fob = fob_holding("55aa".repeat(12))
  expect fob.entries() == List.filled(6, 92_618_761)
  expect fob.append(1) == (0, 0)
  expect fob.entries() == List.filled(4, 92_618_761) + [1]
}

// Memory whose slots are blank, random bytes, or entries from either lap, in any order.
fn jumbled_memory(shape: Shape, seed: u32) -> List<u8> {
  var fob = shape.blank_fob(), rng = random.new(seed)
  log = fob.log
  var slots = [blank(log.slot_size())].list()
  for number in 0..2 * shape.slots * shape.sectors {
    steps = log.append(fob.memory, random_data(shape.entry_bits, u32(number)))
    slots.push(steps.bytes)
    slots.push(if number % 2 == 0 { slots[0] } else { random_data(8 * log.slot_size(), seed) })
    fob.take_steps(steps)
  }

  var memory = List<u8>()
  while memory.size < log.memory_size() { memory.extend(slots[rng.below(slots.size)]) }
  memory
}

// The model of a refusal, which reads each slot as a plain record.
fn Shape.is_foreign(self, memory: [u8]) -> Bool {
  slot_size = @blank_fob().log.slot_size()
  layout = berger.plan(@entry_bits + 1, 8 * slot_size - @entry_bits - 1)
  var readable = List<(Int, Bool)>()
  for at, slot in memory.chunks(slot_size).list() {
    if slot[layout.record_size()..].any(byte => byte != 0xff) { continue }
    data = layout.decode(slot[..layout.record_size()]) catch _ { continue }
    readable.push((at / @slots, to_bits(data)[@entry_bits]))
  }

  readable.chunks_by(((_, bit)) => bit).size > 2
    or readable.any(((sector, bit)) => readable.has((sector, not bit)))
}

// Other writers void the promises about the history, but not these.
fn Shape.expect_refused_or_usable(self, take memory: List<u8>, entry: List<u8>) {
  var fob = Fob { ..@blank_fob(), memory }
  if @is_foreign(fob.memory) { return fob.expect_refused() }

  log = fob.log
  expect log.latest(fob.memory) == log.entries(fob.memory).last()
  fob.take_steps(log.append(fob.memory, entry))
  expect log.latest(fob.memory) == entry
}

test "in any memory that isn't refused, a finished append becomes the latest" (
  shape: Shape,
  seed: u32,
) {
  shape.expect_refused_or_usable(jumbled_memory(shape, seed), random_data(shape.entry_bits, seed))
}

// What a 4-byte slot can hold. The torn one is the entry from the even lap, with bit 0 missed.
table SlotKind | hex: Str {
  blank        | "ffffffff"
  torn         | "0180fbff"
  even_lap     | "0080fbff"
  odd_lap      | "0100fffd"
}

test "each kind of slot holds what the log would leave there" {
  var fob = Fob.new(), torn_fob = Fob.new()
  expect fob.memory[..4] == from_hex(SlotKind.blank.hex)
  expect fob.steps_for(1).bytes == from_hex(SlotKind.even_lap.hex)
  fob.append_up_to(6)
  expect fob.steps_for(7).bytes == from_hex(SlotKind.odd_lap.hex)
  _ = torn_fob.append_torn(1)
  expect torn_fob.memory[..4] == from_hex(SlotKind.torn.hex)
}

test "every small memory is refused as foreign, or a finished append becomes its latest entry" {
  (slots, sectors) = each([(1, 4), (2, 2), (2, 3), (3, 2)])
  shape = Shape { entry_bits: 28, spare_bytes: 0, slots, sectors }
  kinds = SlotKind.all.map(kind => from_hex(kind.hex))
  for choices in 0..4.pow(slots * sectors) {
    var memory = List<u8>()
    for slot in 0..slots * sectors { memory.extend(kinds[(choices >> (2 * slot)) & 3]) }
    shape.expect_refused_or_usable(memory, [9, 0, 0, 0])
  }
}
