// Memory that the log didn't write.

import codec
import ./fob { Fob }

fn fob_holding(hex: Str) -> Fob {
  Fob { ..Fob.new(), memory: codec.from_hex(hex.replace(" ", "")) else panic("that isn't hex") }
}

const never_erased = "d2bf1e76 e03ea8a7 7364c587 f38ff93f 738d717d 843e7347"

test "an append is refused on a fob that wasn't erased first" {
  expect fob_holding(never_erased).steps_for(1) fails
}
