#!/bin/sh
# A program that imports the package proves some of its claims again, and that can fail even though
# the package's own proof passes. So this proves and runs the README's examples, as a user would.
set -e
package=$(pwd)
app=$(mktemp -d)
trap 'rm -rf "$app"' EXIT

stet new "$app" tool empty
cd "$app"
rm -f src/main.tests
stet add "$package" local/berger

# Takes an example's number, and what it should print.
try_example() {
  awk -v wanted="$1" '/^```/ { inside = /stet/ && ++seen == wanted; next } inside' \
    "$package/README.md" > src/main.stet
  stet prove
  [ "$(stet run src/main.stet)" = "$(printf "$2")" ]
}

try_example 1 'whole\n123456\ntorn\nblank'
try_example 2 'full every_tear\nfull every_tear\nmodular up_to(11)\nno code fits'
try_example 3 '[3, 4, 5, 6, 7, 8]\n8'
