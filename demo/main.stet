// A dock logs rides on a key fob, and one rider pulls the fob away too soon.
import berger

// A ride is its dock and its minutes, in 14 bits each. That leaves 4 spare bits in a 4-byte page.
const field_bits = 14
const page_size = 4

type Field = Int where 0 <= it < 1 << field_bits

data Ride { dock: Field, minutes: Field }

fn Ride.to_data(self) -> [u8; 4] { u32(@dock | (@minutes << field_bits)).le_bytes() }

fn Ride.from_data(data: [u8]) -> Ride {
  number = Int(data.load_le32(0))
  Ride { dock: number % (1 << field_bits), minutes: number >> field_bits }
}

// Stands in for the hardware, where a write can only clear bits.
fn write(edit fob: [u8], page: Size, bytes: [u8]) {
  for i, byte in bytes { fob[page * page_size + i] &= byte }
}

fn main() {
  layout = berger.plan(2 * field_bits, 8 * page_size - 2 * field_bits, :every_tear)
  Console.print("using a {layout.code} code, with {layout.check_bits} check bits")

  var fob = [u8(0xff); 4 * page_size]
  write(edit fob, 0, layout.encode(Ride { dock: 412, minutes: 23 }.to_data()))

  // This write stops before its last byte.
  write(edit fob, 1, layout.encode(Ride { dock: 77, minutes: 9 }.to_data())[..3])

  // A torn page is left alone until it's erased, so the dock tries again on the next blank one.
  if layout.check_all(fob).find(:blank) is some(page) {
    write(edit fob, page, layout.encode(Ride { dock: 77, minutes: 9 }.to_data()))
  }

  for page, label in layout.check_all(fob) {
    match label {
      :blank | :torn => Console.print("page {page}: {label}")
      :whole => {
        ride = Ride.from_data(layout.decode(fob[page * page_size..(page + 1) * page_size]))
        Console.print("page {page}: {ride.minutes} minutes, to dock {ride.dock}")
      }
    }
  }
}
