#!/bin/sh
# Does what an importer would: adds the package to new projects, and proves and releases them.
set -e
package=$PWD
work=$(mktemp -d)
trap 'rm -rf "$work"' EXIT

# Makes a project whose main program is the standard input, and ships it.
ship_program() (
  cd "$work"
  stet new "$1" tool
  cd "$1"
  rm src/main.tests src/rules.stet test/run.sh
  cat > src/main.stet
  stet add "$package" heritage/tilt
  stet check --fix
  stet prove
  stet release
  "out/$1" > printed
)

awk '/^```/ { is_on = /stet/ && ++count == 1; next } is_on' README.md | ship_program example
grep '^0: .* mm/m$' "$work/example/printed"

ship_program small <<'END'
import heritage/tilt { Tracker }

fn main() {
  var tracker = Tracker(1)
  tracker.step([4.02])
  Console.print("{tracker.verdict(0)}")
}
END
grep unsure "$work/small/printed"

cd "$work"
stet new wrapper package empty
cd wrapper
cat > wrapper.stet <<'END'
import heritage/tilt { Tracker }

export fn verdict_after(reading: F64) -> Text {
  var tracker = Tracker(1)
  tracker.step([reading])
  "{tracker.verdict(0)}"
}
END
stet add "$package" heritage/tilt
stet check --fix
for language in python js; do
  stet release wrapper.stet --lib "$language" -o "dist/$language"
done
