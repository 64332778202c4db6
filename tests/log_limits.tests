// Faults that the bytes can't reveal. The README warns docks of each.

import ./fob { Fob }

test "a wipe that's cut off can read as a good log, with an old latest entry" {
  var fob = Fob.new()
  fob.append_up_to(8)
  fob.memory[..8].fill(0xff)
  expect fob.latest() == 6 and fob.entries() == [3, 4, 5, 6]
}

test "a read that's cut off can look like a good log, with an old latest entry" {
  var fob = Fob.new()
  fob.append_up_to(5)
  fob.memory[4..].fill(0xff)
  expect fob.latest() == 1
}

test "a bit that's stuck in a sector's first slot jams the log, which reading back shows" {
  var fob = Fob.new()
  fob.append_up_to(2)
  for erase_sector in [none, 1, 1, 1] {
    expect fob.append(3) == (erase_sector, 8)
    fob.memory[8] |= 1
    expect fob.latest() == 2 and fob.entries() == [1, 2]
  }
}
