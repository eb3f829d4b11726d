// Invents an old building, and hourly readings from the sensors on its walls. Tilts are in mm/m,
// and temperatures in °C.
import math { tau }
import random { Rng }

pub const sensor_count = 500
pub const hours_per_year = 8766
pub const total_hours = 5 * hours_per_year

const noise = 0.1
const junk = [F64.nan(), F64.infinity(), -999.0, 1e300]
const temperature_junk = [F64.nan(), 85.0, -127.0]
const power_cut_start = 2 * hours_per_year + 1000
const power_cut_hours = 30 * 24

// A wall that stands still until the hour `leans_from`, and then leans by `rate` each year. It also
// sways by `sway` for each degree that its masonry is above 10 °C.
pub data Wall { first_tilt: F64, rate: F64 = 0.0, leans_from: Int = 0, sway: F64 = 0.0 }

// Returns the tilt at 10 °C.
pub fn Wall.tilt_at(self, hour: Int) -> F64 {
  @first_tilt + @rate * F64(max(hour - @leans_from, 0)) / F64(hours_per_year)
}

pub type Building {
  pub readonly walls: List<Wall>,
  // The next hour to be read.
  pub readonly hour: Int = 0,
  // For each sensor, the hour at which its latest outage ends.
  down_until: List<Int>,
  daily_swing: F64,
  rng: Rng,
  // The weather has its own random numbers, so it changes no noise and no outage.
  weather: Rng,
  // How much warmer than usual the air is, in a spell that lasts some days.
  spell: F64 = 0.0,
  masonry: F64 = 10.0,
}

pub data Batch {
  values: List<F64> = [],
  present: List<Bool> = [],
  temperatures: List<F64> = [],
  measured: List<Bool> = [],
}

// Without sway, the walls just swing a little each day, which suits sensors that aren't corrected.
pub fn Building.new(seed: Int, has_sway: Bool = true) -> Building {
  var rng = random.new(seed), weather = random.new(seed + 1)
  var walls = List.filled_by(sensor_count, _ => Wall { first_tilt: 8.0 * rng.normal() })
  for i, rate in [0.25, -0.4, 0.3, -0.25, 0.6, 1.2] {
    edit wall = walls[40 + 83 * i]
    wall.rate = rate
    wall.leans_from = max(i - 1, 0) * hours_per_year
  }

  if has_sway {
    for edit wall in walls { wall.sway = 0.03 * weather.normal() }
  }

  daily_swing = if has_sway { 0.0 } else { 0.05 }
  Building { walls, down_until: List.filled(sensor_count, 0), daily_swing, rng, weather }
}

// Moves the weather on by an hour, and returns the air's temperature. The masonry is a day behind.
fn Building.next_air(edit self) -> F64 {
  @spell = 0.99 * @spell + 0.4 * @weather.normal()
  season = 10.0 * (tau * F64(@hour) / F64(hours_per_year)).sin()
  air = 10.0 + season + @spell + 4.0 * (tau * F64(@hour % 24) / 24.0).sin()
  @masonry += (air - @masonry) / 25.0
  air
}

// Returns the next hours' readings and temperatures, with junk in the gaps.
pub fn Building.read(edit self, hours: Size) -> Batch {
  var batch = Batch {}
  for _ in 0..hours {
    swing = @daily_swing * (tau * F64(@hour % 24) / 24.0).sin()
    air = @next_air()
    has_power = not (power_cut_start <= @hour < power_cut_start + power_cut_hours)
    for sensor in 0..sensor_count {
      // About twice a year, a sensor goes down for up to three weeks.
      if @rng.below(hours_per_year) < 2 { @down_until[sensor] = @hour + @rng.below(21 * 24) }
      is_present = has_power and @hour >= @down_until[sensor] and not @rng.chance(0.02)
      is_garbled = @rng.chance(0.0001)
      value = if is_present and not is_garbled {
        wall = @walls[sensor]
        wall.tilt_at(@hour) + wall.sway * (@masonry - 10.0) + swing + noise * @rng.normal()
      } else {
        junk[@rng.below(junk.size)]
      }

      batch.values.push(value)
      batch.present.push(is_present)

      // A thermometer goes down in the power cut, and has dropouts and junk of its own.
      is_measured = has_power and not @weather.chance(0.02)
      temperature = if is_measured and not @weather.chance(0.0001) {
        air + 0.5 * (@weather.float() - 0.5)
      } else {
        temperature_junk[@weather.below(temperature_junk.size)]
      }

      batch.temperatures.push(temperature)
      batch.measured.push(is_measured)
    }

    @hour += 1
  }

  batch
}
