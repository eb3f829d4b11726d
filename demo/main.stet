// Tracks an invented building for five years, and sets what was found beside the truth.
import tilt { Band, Settings, Tracker, Verdict }
import ./building { Batch, Building, Wall, sensor_count, total_hours }

const hours_per_batch = 24

fn main() {
  start = Clock.monotonic()
  var site = Building(seed: 1173), tracker = Tracker(sensor_count, Settings { sway_spread: 0.1 })
  var flagged_at = Map<Int, Int>(), missing = 0, filtering = 0s
  for hour in 0..total_hours by hours_per_batch {
    batch = site.read(min(hours_per_batch, total_hours - hour))
    missing += batch.present.count(is_present => not is_present)

    before = Clock.monotonic()
    Batch { values, present, temperatures, measured } = batch
    tracker.feed_with_temperatures(values, present, temperatures, measured, width: sensor_count)
    filtering += Clock.monotonic() - before

    for sensor in 0..sensor_count {
      if tracker.verdict(sensor) is :drifting { _ = flagged_at.get_or_insert(sensor, site.hour) }
    }
  }

  readings = (sensor_count * total_hours).with_commas()
  rejected = List.filled_by(sensor_count, sensor => tracker.rejected_count(sensor)).sum()
  Console.print("Five years of hourly readings from {sensor_count} sensors: {readings} in all,")
  Console.print(
    "of which {missing.with_commas()} were missing and {rejected.with_commas()} rejected."
  )
  Console.print("\nWalls that were ever flagged. Tilts are in mm/m at 10 °C, rates are per year,")
  Console.print("and sways are per °C.")
  print_row(["sensor", "tilt", "truth", "rate", "truth", "sway", "truth", "leans from", "flagged"])
  for sensor, hour in flagged_at { print_wall(tracker, sensor, site.walls[sensor], hour) }

  print_summary(tracker, site.walls)
  Console.print("Filtering took {filtering.ms()} ms of {(Clock.monotonic() - start).ms()} ms.")
}

fn print_wall(tracker: Tracker, sensor: Int, wall: Wall, flagged_at: Int) {
  found = tracker.estimate(sensor) else panic("a flagged sensor has an estimate")
  sway = tracker.sway(sensor) else panic("every sensor is corrected")
  print_row([
    "{sensor}",
    band_text(found.tilt),
    wall.tilt_at(total_hours - 1).to_fixed(3),
    band_text(found.rate),
    wall.rate.to_fixed(3),
    band_text(sway, places: 4),
    wall.sway.to_fixed(4),
    if wall.rate == 0.0 { "never" } else { "day {wall.leans_from / 24}" },
    "day {flagged_at / 24}",
  ])
}

fn print_summary(tracker: Tracker, walls: [Wall]) {
  verdicts = List.filled_by(walls.size, sensor => tracker.verdict(sensor))
  counts = Verdict.all.map(verdict => "{verdicts.count(v => v == verdict)} {verdict.name}")
  Console.print("\nAt the end: {counts.join(", ")}.")

  var inside = 0, sways_inside = 0
  for sensor, wall in walls {
    found = tracker.estimate(sensor) else continue
    if found.tilt.low() <= wall.tilt_at(total_hours - 1) <= found.tilt.high() { inside += 1 }
    if tracker.sway(sensor) is some(sway) and sway.low() <= wall.sway <= sway.high() {
      sways_inside += 1
    }
  }

  Console.print("The true tilt is inside its band for {inside} of {walls.size} walls.")
  Console.print("The true sway is inside its band for {sways_inside} of them.")
}

fn band_text(band: Band, places: Size = 3) -> Text {
  "{band.value.to_fixed(places)} +- {(band.high() - band.value).to_fixed(places)}"
}

fn print_row(cells: [Text; 9]) {
  widths = [6, 18, 9, 17, 8, 19, 9, 12, 10]
  Console.print(List.filled_by(9, i => cells[i].pad_start(widths[i])).join(""))
}
