// The shapes of log that tests are given. They're small, so that a few appends go round the memory.

import berger { spare_bits_needed }
import ./fob { Fob }

type FewBits = Int where 0 <= it <= 40
type SpareBytes = Int where 0 <= it <= 2
type SlotsPerSector = Int where 1 <= it <= 4
type Sectors = Int where 2 <= it <= 4

pub data Shape {
  entry_bits: FewBits,
  spare_bytes: SpareBytes,
  slots: SlotsPerSector,
  sectors: Sectors,
}

pub fn Shape.blank_fob(self) -> Fob {
  slot_size = (@entry_bits + 1 + spare_bits_needed(@entry_bits + 1)).ceil_div(8)
  Fob.new(@entry_bits, slot_size + @spare_bytes, @slots, @sectors)
}
