// The package's promises, stated about its public calls. Nothing here is compiled.

part of berger

// Whether a write of the record to blank memory could have left this, by missing one or more bits.
pub spec fn is_unfinished_write(memory: [u8], record: [u8]) -> Bool {
  memory.size == record.size
    and memory != record
    and every at in 0..record.size { memory[at] & record[at] == record[at] }
}

pub spec fn missed_bits(memory: [u8], record: [u8]) -> Int {
  bits.ones_in(memory) - bits.ones_in(record)
}

pub proof fn only_blank_memory_is_blank(layout: Layout, memory: [u8]) {
  require memory.size == layout.record_size()
  claim (layout.check(memory) == :blank) == every byte in memory { byte == 0xff }
}

pub proof fn every_tear_is_caught(layout: Layout, record: [u8], memory: [u8]) {
  require layout.code is :full | :balanced
  require record.size == layout.record_size(), is_unfinished_write(memory, record)
  claim if layout.check(record) == :whole { layout.check(memory) != :whole }

  tears_lean_one_way(layout, record, memory)
}

pub proof fn promised_tears_are_caught(layout: Layout, record: [u8], memory: [u8]) {
  require record.size == layout.record_size(), is_unfinished_write(memory, record)
  require layout.guarantee() is :up_to(limit) and missed_bits(memory, record) <= limit
  claim if layout.check(record) == :whole { layout.check(memory) != :whole }

  if layout.check(record) == :whole and layout.check(memory) == :whole {
    hidden_tear_is_large(layout, record, memory)
  }
}

// A promise of one more bit would be false, for data that's too long for a full count of this
// width.
pub proof fn modular_promise_is_exact(layout: Layout) {
  require layout.code is :modular, layout.data_bits >= 1 << layout.check_bits
  claim layout.guarantee() is :up_to(limit) and any meant in 0..=layout.data_bits {
    any left in 0..meant {
      modular.hidden_tear(meant, left, layout.check_bits) == limit + 1
    }
  }

  modular.smallest_hidden_tear(layout.check_bits, layout.data_bits)
}

pub proof fn records_read_back(layout: Layout, data: [u8]) {
  require layout.fits(data)
  claim layout.check(layout.encode(data)) == :whole
  claim layout.decode(layout.encode(data)) == data

  if layout.encode(data) returns record and layout.decode(record) returns decoded {
    record_holds_one_value(layout, record, data, decoded)
  }
}

// The tear claims above suppose a whole record. This one starts from the data.
pub proof fn unfinished_writes_are_torn(layout: Layout, data: [u8], memory: [u8]) {
  require layout.fits(data), is_unfinished_write(memory, layout.encode(data))
  require if layout.guarantee() is :up_to(limit) {
    missed_bits(memory, layout.encode(data)) <= limit
  }

  claim layout.check(memory) == if every byte in memory { byte == 0xff } { :blank } else { :torn }
  claim layout.decode(memory) fails

  match layout.code {
    :full | :balanced => every_tear_is_caught(layout, layout.encode(data), memory)
    :modular => promised_tears_are_caught(layout, layout.encode(data), memory)
  }
}

// This doesn't rely on what a layout says of itself, or on how the planner compares guarantees.
pub proof fn plans_catch_what_was_asked(
  data_bits: DataBits,
  spare_bits: Size,
  required: Guarantee,
  record: [u8],
  memory: [u8],
) {
  require is_unfinished_write(memory, record)
  require if required is :up_to(limit) { missed_bits(memory, record) <= limit }
  claim if plan(data_bits, spare_bits, required) returns layout
      and layout.check(record) returns :whole {
    layout.check(memory) != :whole
  }

  if plan(data_bits, spare_bits, required) returns layout and record.size == layout.record_size() {
    match layout.code {
      :full | :balanced => every_tear_is_caught(layout, record, memory)
      :modular => promised_tears_are_caught(layout, record, memory)
    }
  }
}

pub proof fn asking_for_less_gets_the_same_layout(
  data_bits: DataBits,
  spare_bits: Size,
  required: Guarantee,
) {
  claim if plan(data_bits, spare_bits, :every_tear) returns strongest {
    plan(data_bits, spare_bits, required) returns strongest
  }
}

// If some layout that catches every tear would have fitted, no tear passes under the plan, however
// little was asked for. This doesn't rely on the planner's order, or on what it says is needed.
pub proof fn plans_catch_every_tear_if_any_layout_would(
  rival: Layout,
  spare_bits: Size,
  required: Guarantee,
  data: [u8],
  memory: [u8],
) {
  require rival.code is :full | :balanced, rival.check_bits <= spare_bits
  claim plan(rival.data_bits, spare_bits, required) succeeds
  claim if plan(rival.data_bits, spare_bits, required) returns layout
      and layout.encode(data) returns record
      and is_unfinished_write(memory, record) {
    layout.check(memory) != :whole
  }

  if plan(rival.data_bits, spare_bits, required) returns layout
      and layout.encode(data) returns record
      and is_unfinished_write(memory, record) {
    every_tear_is_caught(layout, record, memory)
  }
}

// The planner's own claim is about its check bits. This one is about the bytes that are written.
pub proof fn planned_records_fit(
  data_bits: DataBits,
  spare_bits: Size,
  required: Guarantee,
  data: [u8],
) {
  claim if plan(data_bits, spare_bits, required) returns layout
      and layout.encode(data) returns record {
    record.size <= (data_bits + spare_bits).ceil_div(8)
  }
}

// This doesn't rely on `spare_bits_needed`, or on how the planner compares guarantees.
pub proof fn plans_are_found_if_any_layout_will_do(
  layout: Layout,
  spare_bits: Size,
  required: Guarantee,
) {
  require if layout.guarantee() is :up_to(caught) { required is :up_to(limit) and limit <= caught }
  claim if layout.check_bits <= spare_bits { plan(layout.data_bits, spare_bits, required) succeeds }
  claim spare_bits_needed(layout.data_bits, required) <= layout.check_bits
}

// Nor can the layouts themselves ask for more bits than their codes need.
pub proof fn plans_are_found_if_a_code_has_room(
  data_bits: DataBits,
  spare_bits: Size,
  required: Guarantee,
) {
  spec count_fits = data_bits < 1 << min(spare_bits, 62)
  spec words_suffice = balanced.has_plenty_of_room(data_bits + spare_bits, data_bits)
  claim if count_fits { plan(data_bits, spare_bits, required).code == :full }
  claim if words_suffice { plan(data_bits, spare_bits, required) succeeds }
}
