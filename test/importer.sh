#!/bin/sh
# A program that imports the package proves some of its claims again, and that can fail even though
# the package's own proof passes. So this proves and runs the README's examples, as a user would.
set -e
package=$(pwd)
app=$(mktemp -d)
trap 'rm -rf "$app"' EXIT

stet new "$app" tool empty
cd "$app"
rm -f src/main.tests
stet add "$package" local/berger

# Takes an example's number, what it should print, and any claims to prove of it.
try_example() {
  awk -v wanted="$1" '/^```/ { inside = /stet/ && ++seen == wanted; next } inside' \
    "$package/README.md" > src/main.stet
  printf '%s\n' "$3" >> src/main.stet
  stet prove
  [ "$(stet run src/main.stet)" = "$(printf "$2")" ]
}

try_example 1 '[3, 4, 5, 6, 7, 8]\n8'
try_example 2 'whole\n123456\ntorn\nblank'
try_example 3 'full every_tear\nfull every_tear\nmodular up_to(11)\nno code fits' '
pub fn follow_the_advice(data_bits: DataBits, spare_bits: Size) -> Layout? {
  spec count_fits = data_bits < 1 << min(spare_bits, 62)
  claim (result is none) == (spare_bits == 0)
  claim if result is some(layout) {
    layout.data_bits == data_bits
      and layout.check_bits <= spare_bits
      and if count_fits {
        layout.code == :full
      } else {
        layout.code == :modular and layout.check_bits == spare_bits
      }
  }

  claim never panics

  layout_in_place(data_bits, spare_bits)
}'
