// Times each code on records the size of a fob's page, its block and its whole memory.
import berger { Layout }
import random
import extra/timing

const samples = 256

fn time_layout(layout: Layout) {
  var rng = random.new(1)
  data = List.filled_by(samples, _ => List.filled_by(layout.data_size(), _ => u8(rng.below(256))))
  records = data.map(bytes => layout.encode(bytes))
  data_inputs = timing.inputs(data)
  record_inputs = timing.inputs(records)
  memory = timing.inputs([records.flat_map(record => copy record)])

  var record_buffer = copy records[0], data_buffer = copy data[0]
  report = timing.run((edit bench) => {
    bench.time("check", record_inputs, record => layout.check(record))
    bench.time("check_all of {samples}", memory, bytes => layout.check_all(bytes))
    bench.time("encode_into", data_inputs, bytes => {
      layout.encode_into(bytes, edit record_buffer)
      record_buffer[record_buffer.size - 1]
    })

    bench.time("decode_into", record_inputs, record => {
      layout.decode_into(record, edit data_buffer)
      data_buffer[0]
    })
  })

  Console.print("{layout.code}, {layout.record_size()} bytes\n{report.text()}\n")
}

fn main() {
  for data_bits in [24, 120, 32_752] {
    time_layout(Layout.full(data_bits))
    time_layout(Layout.modular(data_bits, 5))
    time_layout(Layout.balanced(data_bits))
  }
}
