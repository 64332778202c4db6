// Memory that the log didn't write.

import berger { DataTooWide, ForeignMemory, WrongSize }
import codec
import ./fob { Fob }

fn from_hex(hex: Str) -> List<u8> {
  codec.from_hex(hex.replace(" ", "")) else panic("that isn't hex")
}

fn fob_holding(hex: Str) -> Fob { Fob { ..Fob.new(), memory: from_hex(hex) } }

const never_erased = "d2bf1e76 e03ea8a7 7364c587 f38ff93f 738d717d 843e7347"

test "a fob that wasn't erased first is refused" { fob_holding(never_erased).expect_refused() }

test "the lap can't change within a sector" {
  fob_holding("0080fbff 0100fffd ffffffff ffffffff ffffffff ffffffff").expect_refused()
}

test "the lap can't change twice, even between sectors" {
  fob_holding("0080fbff ffffffff 0100fffd ffffffff 0080efff ffffffff").expect_refused()
}

test "a wrong size, or an entry that's too wide, is reported first" {
  Fob { log, memory, .. } = fob_holding(never_erased)
  expect log.entries(memory[..23]) fails WrongSize { expected: 24, actual: 23 }
  expect log.latest(memory[..23]) fails WrongSize { expected: 24, actual: 23 }
  expect log.append(memory[..23], [1, 0, 0, 0]) fails WrongSize { expected: 24, actual: 23 }
  expect log.append(memory, [1, 0, 0]) fails WrongSize { expected: 4, actual: 3 }
  expect log.append(memory, u32(1 << 28).le_bytes()) fails DataTooWide { data_bits: 28 }

  var buffer = [u8(0); 4], scratch = [u8(0); 4], short = [u8(0); 3]
  expect log.latest_into(memory, edit short, edit scratch) fails WrongSize(_)
  expect log.latest_into(memory, edit buffer, edit short) fails WrongSize(_)
  expect log.append_into(memory, [1, 0, 0, 0], edit short, edit scratch) fails WrongSize(_)
  expect log.append_into(memory, [1, 0, 0, 0], edit buffer, edit short) fails WrongSize(_)
  expect log.append_into(memory, [0, 0, 0, 0x10], edit buffer, edit scratch) fails DataTooWide(_)
}

expect "{ForeignMemory {}}" == "the memory isn't this log's"

test "a lap that changes once, between sectors, is the log's own" {
  var fob = Fob.new()
  fob.append_up_to(7)
  expect fob.memory == from_hex("0100fffd ffffffff 0080efff 0080dfff 0080bfff 00807fff")
  expect fob.entries() == [3, 4, 5, 6, 7]
  expect fob.steps_for(8).bytes == from_hex("0100fffb")
  expect fob.append(8) == (none, 4)
}

test "memory with no readable entry is accepted" {
  var fob = fob_holding("00".repeat(24))
  expect fob.entries() == []
  expect fob.steps_for(1).bytes == from_hex("0080fbff")
  expect fob.append(1) == (0, 0)
  expect fob.entries() == [1]
}

// The README warns of this.
test "foreign memory that looks like a log lists entries that nobody wrote" {
  var fob = fob_holding("55aa".repeat(12))
  expect fob.entries() == List.filled(6, 92_618_761)
  expect fob.append(1) == (0, 0)
  expect fob.entries() == List.filled(4, 92_618_761) + [1]
}
