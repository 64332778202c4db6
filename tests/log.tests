import berger { AppendSteps, CircularLog, DataTooWide, Placement, WrongSize, plan }
import tasks
import ./fob { Fob }
import ./helpers { blank, from_hex, random_data, to_bits, to_bytes, with_missed, zero_positions }

test "appends fill the slots in order, and then erase the first sector" {
  var fob = Fob.new()
  expect fob.latest() is none and fob.entries() == []
  for number in 1..=5 {
    expect fob.append(number) == (none, 4 * (number - 1))
    expect fob.latest() == number
  }

  expect fob.entries() == [1, 2, 3, 4, 5]
  expect fob.append(6) == (none, 20)
  expect fob.latest() == 6 and fob.entries() == [1, 2, 3, 4, 5, 6]
  expect fob.append(7) == (0, 0)
  expect fob.latest() == 7 and fob.entries() == [3, 4, 5, 6, 7]
  expect fob.append(8) == (none, 4)
  expect fob.entries() == [3, 4, 5, 6, 7, 8]
}

test "a half-erased sector leaves no hole in the history, and is erased again" {
  var fob = Fob.new()
  fob.append_up_to(6)
  expect fob.steps_for(7).erase_sector == 0
  fob.memory[4..8].fill(0xff)
  expect fob.entries() == [3, 4, 5, 6]
  expect fob.append(8) == (0, 0)
  expect fob.entries() == [3, 4, 5, 6, 8]
}

test "a half-erased sector keeps the entries after the last one that was damaged" {
  var fob = Fob.new(slots_per_sector: 4, sectors: 2)
  fob.append_up_to(8)
  damaged = each(1..=4)
  fob.memory[4 * (damaged - 1)..4 * damaged].fill(0xff)
  expect fob.entries() == [1, 2, 3, 4, 5, 6, 7, 8][damaged..]
}

test "a torn write hides the entries before it, once it can't be told from a cut-off erase" {
  var torn = Fob.new(slots_per_sector: 3, sectors: 2)
  torn.append_up_to(1)
  _ = torn.append_torn(2)
  for number in 3..=5 { _ = torn.append(number) }
  expect torn.entries() == [1, 3, 4, 5]
  _ = torn.append(6)

  // Here 2 was written, and then the erase set one of its bits. So 1, 3 would be a broken run.
  var half_erased = Fob.new(slots_per_sector: 3, sectors: 2)
  half_erased.append_up_to(6)
  expect half_erased.steps_for(7).erase_sector == 0
  second = half_erased.memory[4..8]
  half_erased.memory[4..8].copy_from(with_missed(second, zero_positions(second)[..1]))

  expect torn.memory == half_erased.memory
  expect torn.entries() == [3, 4, 5, 6]
}

test "an erased sector's entries are gone, even if the write never happens" {
  var fob = Fob.new()
  fob.append_up_to(6)
  expect fob.steps_for(7).erase_sector == 0
  fob.memory[..8].fill(0xff)
  expect fob.entries() == [3, 4, 5, 6]
  expect fob.append(8) == (none, 0)
  expect fob.entries() == [3, 4, 5, 6, 8]
}

test "a torn write that fills a sector drops nothing" {
  var fob = Fob.new()
  fob.append_up_to(5)
  expect fob.append_torn(6) == (none, 20)
  expect fob.entries() == [1, 2, 3, 4, 5]
  expect fob.append(7) == (0, 0)
  expect fob.entries() == [3, 4, 5, 7]
}

test "with two sectors, torn writes don't cost the older one's entries" {
  var fob = Fob.new(slots_per_sector: 4, sectors: 2)
  fob.append_up_to(5)
  for offset in [20, 24, 28] { expect fob.append_torn(6) == (none, offset) }
  expect fob.latest() == 5 and fob.entries() == [1, 2, 3, 4, 5]
}

test "equal entries are separate entries, even if they're all zeros or all ones" {
  var fob = Fob.new()
  for number in [0, 0, 268_435_455, 268_435_455] { _ = fob.append(number) }
  expect fob.entries() == [0, 0, 268_435_455, 268_435_455]
}

test "a torn slot is skipped, and a sector with nothing but torn slots is erased" {
  var fob = Fob.new()
  fob.append_up_to(1)
  expect fob.append_torn(2) == (none, 4)
  expect fob.latest() == 1
  expect fob.append_torn(3) == (none, 8)
  expect fob.latest() == 1
  expect fob.append(4) == (1, 8)
  expect fob.latest() == 4 and fob.entries() == [1, 4]
}

test "a log with no entries starts again at its first slot" {
  var fob = Fob.new()
  expect fob.append_torn(1) == (none, 0)
  expect fob.latest() is none and fob.entries() == []
  expect fob.append(2) == (0, 0)
  expect fob.latest() == 2
}

test "the log goes round any number of times" {
  var fob = Fob.new()
  fob.append_up_to(1000)
  expect fob.latest() == 1000 and fob.entries() == [995, 996, 997, 998, 999, 1000]
  expect fob.append(1001) == (2, 16)
  expect fob.entries() == [997, 998, 999, 1000, 1001]
}

test "two sectors of one slot take turns" {
  var fob = Fob.new(slots_per_sector: 1, sectors: 2)
  for number, steps in [(none, 0), (none, 4), (0, 0), (1, 4), (0, 0)] {
    expect fob.append(number + 1) == steps
    expect fob.latest() == number + 1
    expect fob.entries() == if number == 0 { [1].list() } else { [number, number + 1].list() }
  }
}

test "an entry of no bits is still an entry" {
  var fob = Fob.new(entry_bits: 0, slot_size: 1, slots_per_sector: 1, sectors: 2)
  turns: [(Size?, Size, Str, Size); 3] = [(none, 0, "fe", 1), (none, 1, "fe", 2), (0, 0, "fd", 2)]
  for (erase_sector, offset, hex, listed) in turns {
    steps = fob.log.append(fob.memory, [])
    expect steps == AppendSteps { erase_sector, offset, bytes: from_hex(hex) }
    fob.take_steps(steps)
    expect fob.log.entries(fob.memory) == List.filled(listed, List<u8>())
    expect fob.log.latest(fob.memory) is some(entry) and entry.is_empty()
  }
}

test "a word that stands for no data is skipped, and so is cleared padding" {
  (entry_bits, damage) = each([(28, [u8(0), 0, 0xff, 0xff]), (8, [0xff, 0xff, 0xff, 0xfe])])
  var fob = Fob.new(entry_bits)
  fob.append_up_to(1)
  fob.memory[4..8].copy_from(damage)
  expect fob.latest() == 1 and fob.entries() == [1]
  expect fob.append(2) == (none, 8)
}

test "a whole record isn't an entry if the padding after it is cleared" {
  var fob = Fob.new(entry_bits: 8)
  fob.append_up_to(2)
  fob.memory[7] = 0xfe
  expect fob.latest() == 1
}

test "an append goes after the last used slot, even if there's a blank one before that" {
  var fob = Fob.new(slots_per_sector: 4)
  fob.append_up_to(1)
  fob.memory[8] = 0
  expect fob.append(2) == (none, 12)
  expect fob.latest() == 2
}

test "a slot is the planner's record of the entry and its lap, and then ones" {
  (entry_bits, slot_size) = (each(0..=130), each(17, 20))
  log = CircularLog.new(entry_bits, slot_size, 1, 2)
  layout = plan(entry_bits + 1, 8 * slot_size - entry_bits - 1)
  var memory = blank(2 * slot_size)
  for turn in 0..5 {
    entry = random_data(entry_bits, u32(entry_bits + turn))
    record = layout.encode(to_bytes(to_bits(entry)[..entry_bits] + [turn / 2 == 1], false))
    steps = log.append(memory, entry)
    expect steps.bytes == record + blank(slot_size - record.size)

    memory[steps.offset..steps.offset + slot_size].copy_from(steps.bytes)
    expect log.latest(memory) == entry
  }
}

test "an entry that's too wide or the wrong size is refused, and so is memory of the wrong size" {
  log = CircularLog.new(28, 4, 2, 3)
  expect log.append(blank(24), [0, 0, 0, 0x10]) fails DataTooWide { data_bits: 28 }
  expect log.append(blank(24), [0, 0, 0]) fails WrongSize { expected: 4, actual: 3 }
  expect log.append(blank(24), [0, 0, 0, 0, 0]) fails WrongSize { expected: 4, actual: 5 }

  actual = each(0, 23, 25)
  expect log.append(blank(actual), [1, 0, 0, 0]) fails WrongSize { expected: 24, actual }
  expect log.entries(blank(actual)) fails WrongSize { expected: 24, actual }
  expect log.latest(blank(actual)) fails WrongSize { expected: 24, actual }
}

test "memory of the wrong size is reported before an entry that's too wide" {
  _ = CircularLog.new(28, 4, 2, 3).append(blank(23), u32(1 << 28).le_bytes()) catch refusal {
    expect "{refusal}" == "expected 24 bytes, but got 23"
    return
  }

  panic("the append was accepted")
}

test "a few bytes are refused without making room for a huge slot" {
  log = CircularLog.new(0xffff_ffff, 1 << 40, 1, 2)
  limits = tasks.Limits { memory: 1 << 20 }
  expect tasks.isolated(limits: limits, () => log.entries([1, 2, 3])) fails WrongSize { .. }
  expect tasks.isolated(limits: limits, () => log.latest([1, 2, 3])) fails WrongSize { .. }
  expect tasks.isolated(limits: limits, () => log.append([1, 2, 3], [])) fails WrongSize { .. }
}

test "a caller's buffers give the same answers, whatever they held before" {
  var fob = Fob.new(entry_bits: each(8, 13, 24, 28))
  fob.append_up_to(each(1, 6, 7))
  filling = each(u8(0), 0xff)
  var entry = List.filled(fob.log.entry_size(), filling), bytes = [filling; 4]
  var scratch = [filling; 4]
  expect fob.log.latest_into(fob.memory, edit entry, edit scratch)
  expect fob.log.latest(fob.memory) == entry

  scratch.fill(filling)
  steps = fob.log.append(fob.memory, entry)
  expect fob.log.append_into(fob.memory, entry, edit bytes, edit scratch)
    == Placement { erase_sector: steps.erase_sector, offset: steps.offset }
  expect bytes[..] == steps.bytes
}

test "a caller's buffer is left alone if there's nothing to put in it" {
  log = CircularLog.new(28, 4, 2, 3)
  var buffer = [u8(7); 4], scratch = [u8(0); 4], short = [u8(0); 3]
  expect not log.latest_into(blank(24), edit buffer, edit scratch)
  expect log.append_into(blank(24), [0, 0, 0, 0x10], edit buffer, edit scratch) fails DataTooWide(_)

  expect log.latest_into(blank(24), edit buffer, edit short) fails WrongSize(_)
  expect log.latest_into(blank(24), edit short, edit scratch) fails WrongSize(_)
  expect log.append_into(blank(24), [0, 0, 0, 0], edit buffer, edit short) fails WrongSize(_)
  expect log.append_into(blank(24), [0, 0, 0, 0], edit short, edit scratch) fails WrongSize(_)
  expect buffer == [7; 4]
}
