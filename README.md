# berger
Codes that expose a write that was interrupted partway, as when a rider pulls a key fob away too soon. They're for memory that's all ones when it's blank, and where writing only clears bits. The package lays out records, and labels what's read back as blank, whole or torn. You do the reading and writing.

Add it to a Stet program with `stet add PATH local/berger`, where PATH is this folder.

```stet
import codec
import local/berger

fn main() {
  // 24 bits of data and 8 to spare, and every tear has to be caught.
  layout = berger.plan(24, 8, :every_tear)
  var record = layout.encode([0x12, 0x34, 0x56])
  Console.print("{layout.check(record)}")  // whole
  Console.print(codec.hex(layout.decode(record)))  // 123456

  record[1] |= 0x03  // The write missed two bits.
  Console.print("{layout.check(record)}")  // torn
  Console.print("{layout.check([0xff, 0xff, 0xff, 0xff])}")  // blank
}
```
demo/main.stet logs rides on a simulated fob. Build it with `stet build demo/main.stet -o tmp/demo`, and run tmp/demo.

## The codes
| Layout | Catches | Check bits for 120 bits of data | Data is readable in place |
|-|-|-|-|
| `Layout.full(data_bits)`, a Berger code | Every tear | 7 | Yes |
| `Layout.balanced(data_bits)`, a word that's half zeros | Every tear | 4 | No |
| `Layout.modular(data_bits, check_bits)`, a Bose-Lin code | Up to 1, 2, 3, 6, 11 or 22 missed bits, and so on | 1, 2, 3, 4, 5 or 6 | Yes |

`plan(data_bits, spare_bits, required)` returns the first of these that fits in the spare bits:
1. A full count.
2. A balanced word.
3. A modular count in all of the spare bits, if it gives the required guarantee.

The required guarantee is the least that you'll accept, and is `:every_tear` (the default) or `:up_to(missed_bits)`. If no code gives it, `plan` fails and says how many spare bits are needed. `spare_bits_needed(data_bits, required)` tells you that beforehand. A write that's cut off can miss most of its bits, so keep the default unless your hardware limits how many are missed.

Asking for less doesn't get you a faster code. If you need speed, or data that's readable in place, use `Layout.modular(data_bits, spare_bits)`, and see that its `guarantee()` is enough.

**Records that are read with the wrong layout can decode as wrong data.** `plan` used to prefer a modular count to a balanced word, so some `:up_to` requests now get another layout than they did. If you have records stored under a modular plan, replace that call with `Layout.modular(data_bits, spare_bits)`, with the same numbers. For example, `plan(28, 3, :up_to(3))` used to store `12 34 7f 03` as `12 34 7f e3`. Today's plan labels that record whole, and decodes it as `e0 f2 06 04`.

| A layout's call | What it does |
|-|-|
| `encode(data)` | Returns the record to write. |
| `check(record)` | Returns `:blank`, `:whole` or `:torn`. |
| `check_all(memory)` | Labels records that lie end to end. |
| `decode(record)` | Returns the data, and fails unless the record is whole. It also refuses a balanced word that stands for no data, though `check` calls that whole. |
| `encode_into`, `decode_into` | Fill a buffer of yours, without using the heap. |
| `data_size()`, `record_size()` | Give the sizes in bytes. Any other size is refused. |
| `guarantee()` | Says which tears the layout is sure to catch. |

Data is little-endian, and any unused high bits of its last byte must be zeros. The format is at the top of berger.stet.

## What the guarantees assume
- The record is written to blank memory. Erase a torn one before you write other data over it, or two unfinished writes may add up to a whole record that nobody wrote.
- A record has its last byte to itself. If other data clears a bit of its padding, it's labeled torn.
- The reader uses the writer's layout, which isn't stored in the record.
- Wrong bits all lean one way. These codes aren't a checksum against noise, or a defense against tampering.

## What's proved
For every code, and records of every size up to the limit of 2^36 data bits:
- All data that fits is accepted, and its record is labeled whole and reads back the same. So a balanced word always has room for its data, in spite of the coder's rounding.
- With a full count or a balanced word, a write that missed any bits is labeled torn, or blank if it cleared none. With a modular count, that holds up to the layout's guarantee.
- Memory is labeled blank exactly when it's all ones, and only what's labeled whole is decoded.
- `check` and `check_all` give the same labels, and `decode` calls a record blank or torn just when they do.
- A plan's check bits fit in the spare bits, and its record takes no more bytes than the data and the spare bits do. It catches every tear that was asked for. It's a full count whenever the spare bits can hold the number of data bits. Otherwise it's a balanced word if that fits, and a modular count takes all of the spare bits.
- If the spare bits are enough to ask for every tear to be caught, asking for less gets that same layout, and no tear passes as whole.
- A plan is refused only if no layout that fits promises what was asked for, and `spare_bits_needed` is the fewest bits that aren't refused.
- A balanced word is as short as one can be, unless a shorter one would have less than 0.1% of its patterns to spare. A plan is never refused if the spare bits allow a word with that margin.
- A modular count's promise is as large as its check allows, if the data is too long for a full count of that width. The proof finds two counts whose checks would hide a tear of one more bit. Making records with those counts is only tested, up to 18 check bits.
- Planning, encoding, checking and decoding always end, and never panic, whatever bytes they're given. That assumes that memory doesn't run out.
- `check`, `encode_into` and `decode_into` never allocate.

The main claims are in rules.stet. The rest are on the functions in berger.stet and planner.stet.

To rely on the package not panicking, put `claim never panics` on your function that calls it. A file that says `must not panic` can't be released if it encodes, checks or decodes, because Stet doesn't use a package's claims for that line.

## What's only tested
- The format: a record's exact size in bytes, just which bits it stores, and the sizes at which a balanced word takes another check bit. The proofs would allow another format that kept the same promises.
- A modular count's promise is the figure that Bose and Lin give.
- A balanced word is as short as one can be, with no exception, up to 10,000 bits.
- Memory decodes only if it's the very record that `encode` makes from that data. That matters only for damage other than an unfinished write.
- `encode`, `decode` and `check_all` use memory in proportion to the bytes that they're given, however large the layout is.

The scripts in test/ try records of up to 43 million bits, and the example above. slow/largest.sh tries records at the limit.

## Speed
These are typical times on a recent Xeon, from bench/main.stet, which `stet build bench/main.stet` builds.

| Record | Check | Encode or decode with a count | Encode or decode a balanced word |
|-|-|-|-|
| 4 bytes | 12 ns | 20 ns | 0.3 µs |
| 16 bytes | 12 ns | 15 ns | 1.5 µs |
| 4 KiB | 65 ns | 130 ns | 370 µs |
