#!/bin/sh
# Does what an importer would: adds the package to new projects, and proves and releases them.
set -e
package=$PWD
work=$(mktemp -d)
trap 'rm -rf "$work"' EXIT

# Makes a project whose main program is the standard input, and ships it.
ship_program() (
  cd "$work"
  stet new "$1" tool
  cd "$1"
  rm src/main.tests src/rules.stet test/run.sh
  cat > src/main.stet
  stet add "$package" heritage/tilt
  stet check --fix
  stet prove
  stet release
  out/main > printed
)

for n in $(seq "$(grep -c '^```stet' README.md)"); do
  awk -v n="$n" '/^```/ { is_on = /stet/ && ++count == n; next } is_on' README.md |
    ship_program "example$n"
done

# The first example prints just what README.md shows.
awk '/^```/ { is_on = /text/; next } is_on' README.md | diff - "$work/example1/printed"

ship_program small <<'END'
import heritage/tilt { Tracker }

fn main() {
  var tracker = Tracker(1)
  tracker.step([4.02])
  Console.print("{tracker.verdict(0)}")
}
END
grep unsure "$work/small/printed"

# This one makes every call. Its claims rely on ours, so its project has to prove those again.
ship_program claiming <<'END'
import heritage/tilt { Settings, Tracker }

fn visit(edit tracker: Tracker, readings: [F64?], values: [F64], present: [Bool]) {
  require tracker.sensor_count() > 0

  claim tracker.sensor_count() == old tracker.sensor_count() + 1
  claim if succeeds { tracker.steps >= old tracker.steps + 26 }

  _ = tracker.add_sensor(Settings { sway_spread: 0.1 })
  tracker.step(readings)
  tracker.step_with_temperatures(readings, readings)
  tracker.feed(values, present)
  tracker.feed_with_temperatures(values, present, values, present)
  tracker.skip(24)
  tracker.remount(0)
  tracker.replace(0, Settings { max_repeats: 24 })
}

fn is_sane(saved: [u8]) -> Bool {
  claim never panics
  claim if succeeds { result }

  var tracker = Tracker.restore(saved)
  if tracker.sensor_count() == 0 { return true }
  tracker.acknowledge(0)
  tracker.verdict(0) is not :jumped
    and tracker.rejected_count(0) <= tracker.steps
    and (tracker.sway(0) is none or tracker.estimate(0) is not none)
}

fn main() {
  var tracker = Tracker(1)
  visit(edit tracker, [4.02, 15.0], [4.0, 15.0], [true, true])
  Console.print("{is_sane(tracker.save())} {tracker.wall_temperature(1) else 0.0}")
}
END
grep 'true 15' "$work/claiming/printed"

cd "$work"
stet new wrapper package empty
cd wrapper
cat > wrapper.stet <<'END'
import heritage/tilt { Tracker, WrongShape }

export fn verdict_after(reading: F64) -> Text fails WrongShape {
  var tracker = Tracker(1)
  tracker.step([reading])
  "{tracker.verdict(0)}"
}
END
stet add "$package" heritage/tilt
stet check --fix
for language in python js; do
  stet release wrapper.stet --lib "$language" -o "dist/$language"
done
