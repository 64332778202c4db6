# berger
This package exposes a write that was interrupted partway, as when a rider pulls a key fob away from a dock too soon. It's for memory that's all ones when it's blank, and where writing only clears bits. It tells you which bytes to write, and what the bytes that you read back mean. You do the reading, erasing and writing.

- **Use [a circular log](#keeping-a-log) for anything that changes,** such as a balance or a history of rides. Most docks want this. The log chooses where each entry goes and when to erase, so that a pull during any erase or write leaves you the latest entry from before, or the new one.
- **Use [a plain record](#storing-a-plain-record) for a value that you write once to blank memory,** such as a serial number, or if you manage the erasing yourself. A record tells you whether it's blank, whole or torn, but it keeps no older value to fall back on.

To add the package to a Stet program, run `stet add PATH local/berger`, where PATH is this folder. The last sections say [what's proved](#whats-proved) and [what's only tested](#whats-only-tested).

## Keeping a log
A `CircularLog` keeps the most recent entries on a fob that may be pulled away during any erase or write. The memory is a row of equal sectors, each of which is a row of equal slots, and an erase sets one sector to ones. This program appends eight balances to a log that has six slots, and reads them back.

```stet
import local/berger

fn main() {
  log = berger.CircularLog.new(entry_bits: 28, slot_size: 4, slots_per_sector: 2, sectors: 3)
  var fob = List.filled(log.memory_size(), u8(0xff))

  for balance in 1..=8 {
    steps = log.append(fob, u32(balance).le_bytes())

    // Erase first, and only write once the erase has finished.
    if steps.erase_sector is some(sector) {
      fob[sector * log.sector_size()..(sector + 1) * log.sector_size()].fill(0xff)
    }

    fob[steps.offset..steps.offset + log.slot_size()].copy_from(steps.bytes)
  }

  Console.print("{log.entries(fob).map(entry => entry.load_le32(0))}")  // [3, 4, 5, 6, 7, 8]
  if log.latest(fob) is some(entry) { Console.print("{entry.load_le32(0)}") }  // 8
}
```

| A log's call | What it does |
|-|-|
| `CircularLog.new(entry_bits, slot_size, slots_per_sector, sectors)` | Sets up a log. It refuses fewer than two sectors, or a sector without slots. A slot holds the entry, one bit for the log, and a code that catches every tear. If it's too small, the failure says how many bytes are needed. |
| `entries(memory)` | Returns the entries, oldest first. |
| `latest(memory)` | Returns the latest entry, or none. |
| `append(memory, entry)` | Changes nothing, and returns the steps to take: `erase_sector`, which may be none, and then the `bytes` to write at `offset`. |
| `latest_into`, `append_into` | Fill a buffer of yours, without using the heap. A refusal leaves it as it was. Each also takes a scratch buffer that's as long as a slot. |
| `entry_size()`, `slot_size()`, `sector_size()`, `memory_size()` | Give the sizes in bytes. An entry, a buffer or memory of any other size is refused. |

- An entry is little-endian, and any unused high bits of its last byte must be zeros.
- A torn slot is skipped, and stays used until its sector is erased.
- An entry stays in the log until its sector is erased, so a fob with six slots can show six entries. An erased sector's entries are gone, even if the write that was to follow never happens.
- There's one exception, so that the history never has a hole. While the latest entry's sector has no slot left, the next may be half erased, and it only gives the entries after its last blank or unreadable slot. If an erase damages 2 and spares 1, neither is listed. A torn write looks just the same, so it hides the entries before it in that sector too.
- Each call may read all of the memory, and takes time in proportion to its size.

The format is at the top of log/slots.stet and log/log.stet.

### Start from a blank fob
**The log's promises are for memory that began all blank, and that only this log has changed,** always with the same four sizes. Erase all of a fob before its first use.

Where the log can tell that it didn't write the memory, listing the entries, getting the latest and appending all fail with `ForeignMemory`. The log stores a bit of its own with each entry, and flips it each time that it goes round the memory. It refuses memory in which that bit changes more than once among the readable entries, taken in slot order, or differs between two entries of one sector. A wrong size, or an entry that's too wide, is reported first.

**A fob that's accepted may still never have been erased.** Some foreign memory looks just like a log, and lists entries that nobody wrote. In the log above, `55 aa` twelve times lists 92618761 six times.

### What a dock has to do
The bytes can't reveal the faults below, so the log gives no warning of them. The examples use the log above.

**Number your rides within the entry, and retry only if the latest entry isn't that ride.** A write may finish just before the pull. Appending 7 again then lists 7, 7, which looks just like two equal rides. Give a ride its number once, before the first try, such as one more than the latest entry's. After a pull, read the memory again. If `latest` is that ride, write nothing, and otherwise ask for new steps. `log_ride` in demo/dock.stet does so. This supposes that no other ride was appended between the tries.

**Take an append's steps only on the memory that they came from.** Read the memory again before each append. Append 1 to 3, ask for the steps for 4 and for 5 from that same memory, and take both: they write to the same slot, and the entries are still 1, 2, 3.

**See that a wiped fob reads as all ones.** A wipe that's cut off can bring back an old balance. Append 1 to 8, and erase only sector 0: it reads as a good log whose latest is 6.

**Use only a read that finished.** Append 1 to 5, and get ones after the first 4 bytes of a read: the latest is 1, and an append would be aimed at the slot that holds 2.

**Read back each append, and retire a fob after a few failures.** The append worked if `latest` is now that ride. A worn bit looks like a torn write, and can jam the log. Append 1 and 2, with bit 0 of byte 8 stuck at one: every try at appending 3 picks the same slot, and none is stored.

**Use memory whose bits read the same each time.** A faded or weakly erased bit can lose an entry, or bring back an old one as the latest. Append 1 to 5, and let bit 0 of byte 16 fade to a one: the latest is 4. If bit 0 of byte 8 fades instead, the entries are 1, 2, 4, 5.

### The demo
The demo keeps a log of rides on a simulated fob, through a cut-off write, a cut-off erase, and a pull just after a write. To see it, run `stet run demo/main.stet` in this folder. demo/dock.stet is the part that a real dock would copy, and demo/ride.stet packs a ride and its number into an entry.

## Storing a plain record
A record is your data and a few check bits, and a `Layout` says how they're arranged. This program asks `plan` for a layout, encodes three bytes, and checks a record that's whole, one that's torn, and blank memory.

```stet
import codec
import local/berger

fn main() {
  // 24 bits of data and 8 to spare, and every tear has to be caught.
  layout = berger.plan(24, 8, :every_tear)
  var record = layout.encode([0x12, 0x34, 0x56])
  Console.print("{layout.check(record)}")  // whole
  Console.print(codec.hex(layout.decode(record)))  // 123456

  record[1] |= 0x03  // The write missed two bits.
  Console.print("{layout.check(record)}")  // torn
  Console.print("{layout.check([0xff, 0xff, 0xff, 0xff])}")  // blank
}
```

| A layout's call | What it does |
|-|-|
| `encode(data)` | Returns the record to write. |
| `check(record)` | Returns `:blank`, `:whole` or `:torn`. |
| `check_all(memory)` | Labels records that lie end to end. |
| `decode(record)` | Returns the data, and fails unless the record is whole. It also refuses a balanced word that stands for no data, though `check` calls that whole. |
| `encode_into`, `decode_into` | Fill a buffer of yours, without using the heap. |
| `data_size()`, `record_size()` | Give the sizes in bytes. Any other size is refused. |
| `guarantee()` | Says which tears the layout is sure to catch. |

Data is little-endian, and any unused high bits of its last byte must be zeros. The format is at the top of berger.stet.

### Choosing a code
There are three codes. A tear is a write that missed some of the bits that it should have cleared.

| Layout | Catches | Check bits for 120 bits of data | Data is readable in place |
|-|-|-|-|
| `Layout.full(data_bits)`, a Berger code | Every tear | 7 | Yes |
| `Layout.balanced(data_bits)`, a word that's half zeros | Every tear | 4 | No |
| `Layout.modular(data_bits, check_bits)`, a Bose-Lin code | Up to 1, 2, 3, 6, 11 or 22 missed bits, and so on | 1, 2, 3, 4, 5 or 6 | Yes |

`plan(data_bits, spare_bits, required)` returns the first of these that fits in the spare bits:
1. A full count.
2. A balanced word.
3. A modular count in all of the spare bits, if it gives the required guarantee.

The required guarantee is the least that you'll accept, and is `:every_tear` (the default) or `:up_to(missed_bits)`. If no code gives it, `plan` fails and says how many spare bits are needed. `spare_bits_needed(data_bits, required)` tells you that beforehand. Every record needs a spare bit, even for `:up_to(0)`, or data that's all ones would look blank. A write that's cut off can miss most of its bits, so keep the default unless your hardware limits how many are missed.

Asking for less doesn't get you a faster code. If you need speed, or data that's readable in place, use a full count if it fits. Otherwise use a modular count in all of the spare bits, and see that its `guarantee()` is enough. You can copy `layout_in_place`, below, to choose between them.

```stet
import local/berger { DataBits, Layout }

// Returns none if no code fits.
fn layout_in_place(data_bits: DataBits, spare_bits: Size) -> Layout? {
  full_count = Layout.full(data_bits)
  if full_count.check_bits <= spare_bits { return full_count }
  if spare_bits == 0 { return none }
  Layout.modular(data_bits, spare_bits)
}

fn main() {
  for spare_bits in [40, 7, 5, 0] {
    if layout_in_place(120, spare_bits) is some(layout) {
      Console.print("{layout.code} {layout.guarantee()}")
    } else {
      Console.print("no code fits")
    }
  }
}
```
With 40 spare bits or 7, this program picks a full count. With 5, it picks a modular count that catches up to 11 missed bits.

### What a record's guarantees assume
- The record is written to blank memory. Erase a torn one before you write other data over it, or two unfinished writes may add up to a whole record that nobody wrote.
- A record has its last byte to itself, even the bits that you didn't offer as spare. Its padding stays ones, and it's labeled torn if other data clears any of that.
- The reader uses the writer's layout, which isn't stored in the record.
- Wrong bits all lean one way. These codes aren't a checksum against noise, or a defense against tampering.

**A record that's read with the wrong layout can decode as wrong data.** For example, `Layout.modular(28, 3)` stores `12 34 7f 03` as `12 34 7f e3`. `plan(28, 3, :up_to(3))` gives a balanced word, which labels that record whole, and decodes it as `e0 f2 06 04`. So if you have records stored under a modular count, keep `Layout.modular(data_bits, check_bits)` for them, even where a full count would fit or `plan` would choose another code. If a plan chose that count, its check bits are all of the spare bits that you offered.

## What's proved
### Records and plans
These hold for records of every code, with 1 to 2^36 bits of data:
- All data that fits is accepted, and its record is labeled whole and reads back the same.
- With a full count or a balanced word, a write to blank memory that missed any bits is labeled torn, or blank if it cleared none. With a modular count, that holds up to the layout's guarantee.
- Memory is labeled blank exactly when it's all ones, and only what's labeled whole is decoded.
- `check` and `check_all` give the same labels, and `decode` calls a record blank or torn just when they do.
- `check`, `encode_into` and `decode_into` never allocate.

These hold for plans:
- A plan catches every tear that was asked for. Its check bits fit in the spare bits, and its record takes no more bytes than the data and the spare bits do.
- It's a full count if that fits, or else a balanced word if that fits, or else a modular count in all of the spare bits.
- If the spare bits are enough to ask for every tear to be caught, asking for less gets that same layout, and no tear passes as whole.
- A plan is refused only if no layout that fits promises what was asked for, and `spare_bits_needed` is the fewest bits that aren't refused.
- A balanced word is as short as one can be, unless a shorter one would have less than 0.1% of its patterns to spare.
- A modular count couldn't promise one more bit, if the data is too long for a full count of that width. That's proved of the counts and their checks. Making a real record with such a tear is only tested, up to 18 check bits.
- The example `layout_in_place` never panics. For any number of spare bits, it gives a full count if that fits, or else a modular count in all of them, or none if there are none.

The main claims are in rules.stet. The example's are in test/importer.sh, and the rest are on the functions in berger.stet and planner.stet.

### The log
The log's proofs assume that a cut-off write may miss any of its bits, that a cut-off erase may set any of its sector's bits but clears none, and that no bit changes otherwise. These hold for a log of any shape, if its memory began all blank and has only been changed by its own appends, however many were cut off:
- The memory is never refused.
- The latest entry is the last one that was completely written, or none if there wasn't one.
- The entries are an unbroken run of the most recent ones that were completely written, in order. After torn writes, that run can be as short as one entry.
- Every readable entry is listed, with one exception. While the latest entry's sector is full, the next sector's entries can be left out if that sector has a gap, which is an entry and then a blank or unreadable slot.
- An append that asks for no erase drops nothing, unless it uses a sector's last slot and the next sector has a gap.
- If no append was cut off, there's an entry for every slot that isn't blank.

In any other memory that it accepts, the log may list entries that nobody wrote, leave out readable ones, or give an old one as the latest, with no warning. But these hold for any memory at all:
- Listing, getting the latest and appending refuse it as foreign just when the log's bit changes more than once, or within a sector, unless a size is wrong or the entry is too wide. Any refusal leaves the result buffer of `latest_into` or `append_into` as it was.
- If it's accepted, a finished append becomes the latest entry, and the memory is still accepted.
- An append's bytes go to one slot, which is blank once any erase that it asked for is done.
- `latest` is the last of `entries`.
- `latest_into` and `append_into` never allocate. They give the same entry, erase and offset as `latest` and `append`, and bytes that keep the same promises.
- Setting up is refused only for too few sectors or slots, a slot that's smaller than the planner needs, or more than 2^56 bytes in all. The other calls are refused only for a wrong size, an entry that's too wide, or foreign memory.

The log's main claims are in log/rules.stet. The rest are on the functions in log/log.stet.

### Panics
Planning, encoding, checking, decoding and the log's calls always end and never panic, whatever bytes they're given, unless memory runs out. **But a number that's out of range panics where you pass it.** Data has 1 to 2^36 bits, an entry has 0 to 2^36 - 1, and `Layout.modular` takes 1 to 37 check bits, however many are spare. Other sizes and counts go from 0 to 2^56. Test a number from outside with `DataBits.of`, `EntryBits.of`, `CheckBits.of` or `Size.of`.

To rely on the package not panicking, put `claim never panics` on your function that calls it. A file that says `must not panic` can't be released if it encodes, checks or decodes, because Stet doesn't use a package's claims for that line.

## What's only tested
Tests check each of these, but no proof covers them:
- The format stays the same. That covers a record's exact size in bytes, just which bits it stores, the sizes at which a balanced word takes another check bit, and a slot's exact bytes. The proofs would allow another format that kept the same promises.
- A modular count's promise is the figure that Bose and Lin give.
- A balanced word is as short as one can be, with no exception, up to 10,000 bits.
- Memory decodes only if it's the very record that `encode` makes from that data. That matters only for damage other than an unfinished write.
- `encode`, `decode` and `check_all` use memory in proportion to the bytes that they're given, however large the layout is.
- A log picks just the slot and the erase that NOTES.md describes, and a blank or unreadable slot hides just the entries before it. The code is proved to follow log/ring.stet, and a separate model tests that those are the right rules.
- A refused call says the right thing of a wrong size or an entry that's too wide, and setting up a log reports the first thing that's wrong.
- The demo's dock logs each ride once, however the fob is pulled.

The scripts in test/ try records of up to 43 million bits, logs of up to a million slots, and the examples above. slow/largest.sh tries records at the limit.

## Speed
These are typical times on a recent Xeon, from bench/main.stet, which `stet build bench/main.stet` builds.

| Record | Check | Encode or decode with a count | Encode or decode a balanced word |
|-|-|-|-|
| 4 bytes | 12 ns | 20 ns | 0.3 µs |
| 16 bytes | 12 ns | 15 ns | 1.5 µs |
| 4 KiB | 65 ns | 130 ns | 370 µs |
