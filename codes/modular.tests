// A record that reaches the later tags of a wide check is too large to test, so this takes counts.
test "a wide check goes through the tags in order, and then wraps around" {
  width = each(5..=37)
  unit = 1 << (width - 4)
  for step, tag in [0b0011, 0b0101, 0b0110, 0b1001, 0b1010, 0b1100, 0b0011, 0b0101] {
    for low in [0, 1, unit / 3, unit / 2, unit - 1] {
      expect check_for(step * unit + low, width) == tag * unit + low
    }
  }
}
