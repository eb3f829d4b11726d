#!/bin/sh
# Runs the real vector instructions, with AVX-512 and without, and then the demo. The other tests
# get development builds, which run vector code a lane at a time.
set -e
out=$(mktemp -d)
trap 'rm -rf "$out"' EXIT

for program in full_size mixed; do
  stet build "tests/$program.stet" -o "$out/widest"
  "$out/widest"
  stet build "tests/$program.stet" --no-avx512 -o "$out/avx2"
  "$out/avx2"
done

stet build demo/main.stet -o "$out/demo"
"$out/demo" > "$out/report"
grep ' 6 drifting' "$out/report"
grep 'inside its band for 500 of 500 walls' "$out/report"
grep 'sway is inside its band for 500 of them' "$out/report"

# No wall that stands still was ever flagged.
if grep ' never ' "$out/report"; then exit 1; fi
