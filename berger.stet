// Codes that expose a write that was interrupted partway.
//
// Blank memory is all ones, and a write only clears bits. So an unfinished write has ones where it
// should have zeros, and never the reverse, which a count of the zeros can reveal.
//
// Bit i of a record is bit i % 8 of its byte i / 8. A record has its data bits, then its check
// bits, and then ones to the end of its last byte. In a balanced word, the data and the check are
// mixed together.

pub module

part planner, rules, proofs/tears, proofs/writes
part log/log, log/ring, log/rules, log/slots
part log/proofs/laps, log/proofs/ring, log/proofs/slots, log/proofs/steps, log/proofs/unpulled

import ./codes/balanced
import ./codes/bits
import ./codes/modular

// 8 GiB, which is as far as the balanced coder's rounding is known to be safe, and far beyond the
// memories that these codes are for.
pub const max_data_bits = 1 << 36

// The width of a full count of the largest record.
const max_check_bits = 37

pub type DataBits = Int where 1 <= it <= max_data_bits
pub type CheckBits = Int where 1 <= it <= max_check_bits

pub type Code = full | modular | balanced

// The interrupted writes that never pass as whole: all of them, or those that missed at most so
// many bits. Missed check bits count too.
pub type Guarantee = every_tear | up_to(Size)

pub type Label = blank | whole | torn

// The shape of a record. It isn't stored in the record, so a writer and its readers must agree on
// it.
pub type Layout {
  pub readonly code: Code,
  pub readonly data_bits: DataBits,
  pub readonly check_bits: CheckBits,
  tail: Tail,
}
  claim @tail == Tail.of(@code, @data_bits, @check_bits)
  claim if @code is :full { @data_bits < 1 << @check_bits }
  claim if @code is :balanced { @check_bits == balanced.extra_bits(@data_bits) }

// A record's tail is its last eight bytes, or all of a shorter one, read as one word. The count and
// the padding always lie within it. These are worked out once, so that a check only applies masks.
type Tail {
  start: Size,
  blank: u64,
  counted: u64,  // The bits whose zeros are counted, as all of those before the tail are.
  padding: u64,
  count_unit: u64,  // The lowest bit of the stored count, or 0 if there's none.
}

// Data, a record, an entry, a buffer or memory isn't as many bytes long as the layout or the log
// calls for.
pub data WrongSize { expected: Size, actual: Size }

WrongSize is Shown {
  fn text(self) -> Text {
    "expected {@expected.with_noun("byte", "bytes")}, but got {@actual}"
  }
}

// The last byte of a record's data, or of a log's entry, has a bit set that there's no room for.
// For a log, `data_bits` is the number of bits in an entry.
pub data DataTooWide { data_bits: DataBits }

DataTooWide is Shown {
  fn text(self) -> Text {
    "the data doesn't fit in {@data_bits.with_noun("bit", "bits")}"
  }
}

// Why a record has no data to give. An unused word is balanced, and so is labeled whole, but stands
// for no data. No write of a record to blank memory leaves one, finished or not.
pub type Unreadable = blank | torn | unused_word

Unreadable is Shown {
  fn text(self) -> Text {
    match self {
      :blank => "the record is blank"
      :torn => "the record is torn"
      :unused_word => "the record is a balanced word that stands for no data"
    }
  }
}

// A Berger code: the data, and then the number of its zeros. It catches every tear, since a missed
// bit can only take a zero from the data, or make the stored count larger.
pub fn Layout.full(data_bits: DataBits) -> Layout {
  Layout.of(:full, data_bits, u64(data_bits).bit_width())
}

// A Bose-Lin code: the data, and then a count of its zeros that wraps around. A tear that's larger
// than the layout's guarantee may pass as whole.
pub fn Layout.modular(data_bits: DataBits, check_bits: CheckBits) -> Layout {
  Layout.of(:modular, data_bits, check_bits)
}

// A word in which half of the bits are zeros. It catches every tear with about half as many check
// bits as a full count, but the data can't be read in place, and is slower to encode and decode.
pub fn Layout.balanced(data_bits: DataBits) -> Layout {
  Layout.of(:balanced, data_bits, balanced.extra_bits(data_bits))
}

pub fn Layout.guarantee(self) -> Guarantee {
  match @code {
    :full | :balanced => :every_tear
    :modular => :up_to(modular.missed_bits_caught(@check_bits))
  }
}

// The number of bytes that hold the data.
pub fn Layout.data_size(self) -> Size { (@data_bits + 7) / 8 }

// The number of bits in a record, without its padding.
pub fn Layout.record_bits(self) -> Size { @data_bits + @check_bits }

// The number of bytes that hold a record.
pub fn Layout.record_size(self) -> Size { (@record_bits() + 7) / 8 }

// Returns the record to write to blank memory.
pub fn Layout.encode(self, data: [u8]) -> List<u8> fails WrongSize | DataTooWide {
  claim succeeds == @fits(data)
  claim if succeeds { @is_whole(result) and @holds(result, data) }
  claim never panics
  claim terminates

  // encode_into checks this too, but only after we've made room for a record, which may be huge.
  check_size(data, @data_size())
  var record = List.filled(@record_size(), u8(0))
  @encode_into(data, edit record)
  record
}

// Like encode, but fills a buffer of the caller's. A failure leaves the buffer as it was.
pub fn Layout.encode_into(self, data: [u8], edit record: [u8]) fails WrongSize | DataTooWide {
  claim succeeds == (@fits(data) and record.size == @record_size())
  claim if fails { record == old record }
  claim if succeeds { @is_whole(record) and @holds(record, data) }
  claim never panics
  claim terminates
  claim never allocates

  check_size(data, @data_size())
  check_size(record, @record_size())
  if data[data.size - 1] > @last_data_mask() { fail DataTooWide { data_bits: @data_bits } }

  match @code {
    :full | :modular => {
      head = data[..@tail.start]
      tail = data[@tail.start..].load_le64_padded()
      record[..@tail.start].copy_from(head)
      bits.store(edit record[@tail.start..], tail | @trailer_for(@count_zeros(head, tail)))
      proof written_record_is_whole(self, data, record)
    }
    :balanced => {
      balanced.encode(data, @data_bits, edit record, @record_bits())
      proof whole_means_balanced(self, record)
    }
  }
}

// Labels a record. Anything that's neither blank nor whole is torn, whatever damaged it.
pub fn Layout.check(self, record: [u8]) -> Label fails WrongSize {
  claim fails == (record.size != @record_size())
  claim never panics
  claim terminates
  claim never allocates

  check_size(record, @record_size())
  @label(record)
}

// Labels each of the records that lie end to end in the memory, which mustn't stop partway through
// one. If it does, the failure expects the size that would complete that record.
pub fn Layout.check_all(self, memory: [u8]) -> List<Label> fails WrongSize {
  claim fails == (memory.size % @record_size() != 0)
  claim if succeeds { result.size * @record_size() == memory.size }
  claim if succeeds {
    every slot, label in result {
      @check(memory[slot * @record_size()..slot * @record_size() + @record_size()]) returns label
    }
  }

  claim never panics
  claim terminates

  size = @record_size()
  if memory.size % size != 0 {
    fail WrongSize { expected: memory.size.round_up(size), actual: memory.size }
  }

  List.filled_by(memory.size / size, slot => @label(memory[slot * size..slot * size + size]))
}

// Returns the data of a whole record.
pub fn Layout.decode(self, record: [u8]) -> List<u8> fails WrongSize | Unreadable {
  claim succeeds == (@is_whole(record) and @is_used(record))
  claim (fails WrongSize(_)) == (record.size != @record_size())
  claim if succeeds { result.size == @data_size() and @holds(record, result) }
  claim if fails Unreadable(reason) { @is_refused_as(record, reason) }
  claim never panics
  claim terminates

  // decode_into checks this too, but only after we've made room for the data, which may be huge.
  check_size(record, @record_size())
  var data = List.filled(@data_size(), u8(0))
  @decode_into(record, edit data)
  data
}

// Like decode, but fills a buffer of the caller's. After a failure, the buffer may hold anything.
pub fn Layout.decode_into(self, record: [u8], edit data: [u8]) fails WrongSize | Unreadable {
  claim succeeds == (@is_whole(record) and @is_used(record) and data.size == @data_size())
  claim (fails WrongSize(_)) == (record.size != @record_size() or data.size != @data_size())
  claim if succeeds { @holds(record, data) }
  claim if fails Unreadable(reason) { @is_refused_as(record, reason) }
  claim never panics
  claim terminates
  claim never allocates

  check_size(data, @data_size())
  match @check(record) {
    :blank => fail Unreadable.blank
    :torn => fail Unreadable.torn
    :whole => {}
  }

  match @code {
    :full | :modular => {
      data.copy_from(record[..data.size])
      data[data.size - 1] &= @last_data_mask()
    }
    :balanced => {
      proof whole_means_balanced(self, record)
      is_used = balanced.decode(record, @record_bits(), edit data, @data_bits)
      if not is_used { fail Unreadable.unused_word }
    }
  }
}

fn Layout.of(code: Code, data_bits: DataBits, check_bits: CheckBits) -> Layout {
  proved require if code is :full { data_bits < 1 << check_bits }
  proved require if code is :balanced { check_bits == balanced.extra_bits(data_bits) }

  Layout { code, data_bits, check_bits, tail: Tail.of(code, data_bits, check_bits) }
}

fn Tail.of(code: Code, data_bits: DataBits, check_bits: CheckBits) -> Tail {
  record_bits = data_bits + check_bits
  size = (record_bits + 7) / 8
  start = max(size - 8, 0)
  blank = bits.low_mask(8 * (size - start))
  used = bits.low_mask(record_bits - 8 * start)
  data = bits.low_mask(data_bits - 8 * start)
  (counted, count_unit) = if code is :balanced { (used, u64(0)) } else { (data, data + 1) }
  Tail { start, blank, counted, padding: blank & ~used, count_unit }
}

inline fn Layout.label(self, record: [u8]) -> Label {
  require record.size == @record_size()
  claim (result == :blank) == every byte in record { byte == 0xff }

  proof blank_means_all_ones(self, record)
  tail = record[@tail.start..].load_le64_padded()
  zeros = @count_zeros(record[..@tail.start], tail)
  if zeros == 0 and tail == @tail.blank { return :blank }
  if @code is :balanced and zeros != @record_bits() / 2 { return :torn }
  if tail & ~@tail.counted == @trailer_for(zeros) { :whole } else { :torn }
}

// Counts the zeros of the data, or of all of a balanced word.
inline fn Layout.count_zeros(self, head: [u8], tail: u64) -> Size {
  claim if head.size == @tail.start and @code != :balanced { result <= @data_bits }

  proof masks_fit(self)
  bits.count_zeros(head) + (~tail & @tail.counted).count_ones()
}

// Returns the count and the padding that a whole record with this many zeros has in its tail.
inline fn Layout.trailer_for(self, zeros: Size) -> u64 {
  proved require @code is :balanced or zeros <= @data_bits

  count = if @code is :modular { modular.check_for(zeros, @check_bits) } else { u64(zeros) }
  proof count_fits(self, count)
  count * @tail.count_unit + @tail.padding
}

// The bits of the data's last byte that are in use.
fn Layout.last_data_mask(self) -> u8 { u8(0xff) >> (8 * @data_size() - @data_bits) }

inline fn check_size(bytes: [u8], expected: Size) {
  if bytes.size != expected { fail WrongSize { expected, actual: bytes.size } }
}

// Whether the data is the right length, and has no ones beyond the layout's data bits.
pub spec fn Layout.fits(self, data: [u8]) -> Bool {
  last = data.size - 1
  8 * last < @data_bits <= 8 * data.size and Int(data[last]) < 1 << (@data_bits - 8 * last)
}

spec fn Layout.is_whole(self, record: [u8]) -> Bool { @check(record) returns :whole }

// Whether the reason agrees with the record's label. A caller writes over what it's told is blank.
spec fn Layout.is_refused_as(self, record: [u8], reason: Unreadable) -> Bool {
  match reason {
    :blank => @check(record) returns :blank
    :torn => @check(record) returns :torn
    :unused_word => @is_whole(record)
  }
}

// Whether a whole record stands for any data.
spec fn Layout.is_used(self, record: [u8]) -> Bool {
  @code != :balanced or balanced.number_for(record, @record_bits(), @data_bits) is not none
}

// Whether this is the data that a whole record stands for.
spec fn Layout.holds(self, record: [u8], data: [u8]) -> Bool {
  match @code {
    :full | :modular => @starts_with(record, data)
    :balanced => balanced.number_for(record, @record_bits(), @data_bits) == little_endian(data)
  }
}

// Whether the record's first bits are the data.
spec fn Layout.starts_with(self, record: [u8], data: [u8]) -> Bool {
  last = data.size - 1
  0 <= last < record.size
    and data[..last] == record[..last]
    and data[last] == record[last] & @last_data_mask()
}
