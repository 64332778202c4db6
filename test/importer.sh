#!/bin/sh
# A program that imports the package proves some of its claims again, and that can fail even though
# the package's own proof passes. So this proves and runs the README's example, as a user would.
set -e
package=$(pwd)
app=$(mktemp -d)
trap 'rm -rf "$app"' EXIT

stet new "$app" tool empty
cd "$app"
rm -f src/main.tests
sed -n '/^```stet/,/^```$/p' "$package/README.md" | grep -v '```' > src/main.stet
stet add "$package" local/berger
stet prove
[ "$(stet run src/main.stet)" = "$(printf 'whole\n123456\ntorn\nblank')" ]
