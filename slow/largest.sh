#!/bin/sh
# Tries the largest record with each code. It takes 16 GiB of memory and 27 to 30 minutes.
set -e
cd "$(dirname "$0")/.."
stet build test/long_records.stet -o tmp/long_records
tmp/long_records $((1 << 36))
