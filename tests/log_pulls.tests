// Pulls the fob away during erases and writes, and compares the log with a model.

import berger { AppendSteps }
import random
import ./fob { Fob }
import ./helpers { blank, random_data, with_missed, zero_positions }
import ./shape { Shape }

type Pull = during_erase | before_write | during_write

// The ways that an append can go. With no pull, it finishes.
const pulls_or_none: [Pull?; 4] = [none, :during_erase, :before_write, :during_write]

// The model is told what happened, and never reads the memory. A used slot is none if its write was
// torn, or an erase has reached it.
data ModelSector { used: List<List<u8>?> = [] }
data Model { slots: Size, sectors: List<ModelSector>, latest_sector: Size? = none }

// The sector and the slot within it that the next append takes.
fn Model.next_slot(self) -> (Size, Size) {
  sector = @latest_sector else return (0, 0)
  used = @sectors[sector].used.size
  if used < @slots { (sector, used) } else { ((sector + 1) % @sectors.size, 0) }
}

// Notes a write that cleared some bits, which left an entry if it cleared them all.
fn Model.write(edit self, entry: List<u8>?) {
  (sector, slot) = @next_slot()
  if slot == 0 { @sectors[sector] = ModelSector {} }
  @sectors[sector].used.push(entry)
  if entry is not none { @latest_sector = sector }
}

// Notes that an erase set some of a slot's bits.
fn Model.damage(edit self, sector: Size, slot: Size) { @sectors[sector].used[slot] = none }

fn Model.entries(self) -> List<List<u8>> {
  latest = @latest_sector else return []
  var entries = List<List<u8>>()
  for ahead in 1..=@sectors.size {
    could_be_half_erased = ahead == 1 and @sectors[latest].used.size == @slots
    for slot in @sectors[(latest + ahead) % @sectors.size].used {
      if slot is some(entry) {
        entries.push(entry)
      } else if could_be_half_erased {
        entries.clear()
      }
    }
  }

  entries
}

data Dock { fob: Fob, model: Model, finished: List<List<u8>> = [] }

fn Dock.new(shape: Shape) -> Dock {
  model = Model { slots: shape.slots, sectors: List.filled(shape.sectors, ModelSector {}) }
  Dock { fob: shape.blank_fob(), model }
}

// Sets some of the zeros, which may be none or all of them: one bit, a run of them, or a
// scattering.
fn with_some_ones(bytes: [u8], edit rng: random.Rng) -> List<u8> {
  zeros = zero_positions(bytes)
  start = rng.below(zeros.size + 1)
  missed = match rng.below(4) {
    0 => copy zeros[start..].first_items(1)
    1 => copy zeros[start..]
    2 => copy zeros[..start]
    else => zeros.filter(_ => rng.below(2) == 0)
  }

  with_missed(bytes, missed)
}

fn Dock.append(edit self, entry: List<u8>, pull: Pull?, edit rng: random.Rng) {
  steps = @fob.log.append(@fob.memory, entry)
  @expect_models_placement(steps)
  if steps.erase_sector is some(sector) { @erase(sector, pull, edit rng) }
  if pull is some(:during_erase | :before_write) { return }

  written = if pull == :during_write { with_some_ones(steps.bytes, edit rng) } else { steps.bytes }
  @fob.write(steps.offset, written)
  if written == steps.bytes {
    @model.write(entry)
    @finished.push(entry)
  } else if written != blank(written.size) {
    @model.write(none)
  }
}

// Erases all or some of a sector, and tells the model which slots that changed.
fn Dock.erase(edit self, sector: Size, pull: Pull?, edit rng: random.Rng) {
  before = copy @fob.sector(sector)
  if pull == :during_erase {
    @fob.sector(sector).copy_from(with_some_ones(before, edit rng))
  } else {
    @fob.erase(sector)
  }

  for at, byte in @fob.sector(sector) {
    if byte != before[at] { @model.damage(sector, at / @fob.log.slot_size()) }
  }
}

fn Dock.expect_models_placement(self, steps: AppendSteps) {
  log = @fob.log
  (sector, slot) = @model.next_slot()
  needs_erase = slot == 0 and @fob.sector(sector) != blank(log.sector_size())
  expect steps.erase_sector == if needs_erase { sector } else { none }
  expect steps.offset == sector * log.sector_size() + slot * log.slot_size()
}

fn Dock.expect_promises(self) {
  Fob { log, memory, .. } = @fob
  entries = log.entries(memory)
  expect entries == @model.entries()
  expect @finished.ends_with(entries)
  expect log.latest(memory) == @finished.last()
}

test "the log agrees with its model, however the fob is pulled" (shape: Shape, seed: u32) {
  var dock = Dock.new(shape), rng = random.new(seed)
  pulls_in_eight = rng.below(8)
  for _ in 0..80 {
    pull = if rng.below(8) < pulls_in_eight { rng.choice(Pull.all) } else { none }
    dock.append(random_data(shape.entry_bits, u32(rng.below(1000))), pull, edit rng)
    dock.expect_promises()
  }
}

test "a fob that's never pulled away gives an entry for every slot that isn't blank" (
  shape: Shape,
) {
  var dock = Dock.new(shape), rng = random.new(1)
  for number in 0..3 * shape.slots * shape.sectors {
    dock.append(random_data(shape.entry_bits, u32(number)), none, edit rng)
    Fob { log, memory, .. } = dock.fob
    used = memory.chunks(log.slot_size()).filter(slot => slot != blank(slot.size)).size
    expect log.entries(memory) == dock.finished.last_items(used)
  }
}

test "a small log survives every short series of pulls, from each point in its first two laps" {
  (slots, sectors) = each([(1, 2), (2, 2), (1, 3), (2, 3)])
  var start = Dock.new(Shape { entry_bits: 8, spare_bytes: 0, slots, sectors })
  var rng = random.new(1)
  for number in 0..=2 * slots * sectors {
    for series in 0..4.pow(4) {
      var dock = copy start
      for turn in 0..4 {
        dock.append([u8(100 + turn)], pulls_or_none[(series >> (2 * turn)) & 3], edit rng)
        dock.expect_promises()
      }
    }

    start.append([u8(number)], none, edit rng)
  }
}
