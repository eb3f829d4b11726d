// Invents an old building, and hourly readings from the sensors on its walls. Tilts are in mm/m.
import math { tau }
import random { Rng }

pub const sensor_count = 500
pub const hours_per_year = 8766
pub const total_hours = 5 * hours_per_year

const noise = 0.1
const daily_swing = 0.05
const junk = [F64.nan(), F64.infinity(), -999.0, 1e300]
const power_cut_start = 2 * hours_per_year + 1000
const power_cut_hours = 30 * 24

// A wall that stands still until the hour `leans_from`, and then leans by `rate` each year.
pub data Wall { first_tilt: F64, rate: F64 = 0.0, leans_from: Int = 0 }

pub fn Wall.tilt_at(self, hour: Int) -> F64 {
  @first_tilt + @rate * F64(max(hour - @leans_from, 0)) / F64(hours_per_year)
}

pub type Building {
  pub readonly walls: List<Wall>,
  // The next hour to be read.
  pub readonly hour: Int = 0,
  // For each sensor, the hour at which its latest outage ends.
  down_until: List<Int>,
  rng: Rng,
}

pub data Batch { values: List<F64> = [], present: List<Bool> = [] }

pub fn Building.new(seed: Int) -> Building {
  var rng = random.new(seed)
  var walls = List.filled_by(sensor_count, _ => Wall { first_tilt: 8.0 * rng.normal() })
  for i, rate in [0.25, -0.4, 0.3, -0.25, 0.6, 1.2] {
    edit wall = walls[40 + 83 * i]
    wall.rate = rate
    wall.leans_from = max(i - 1, 0) * hours_per_year
  }

  Building { walls, down_until: List.filled(sensor_count, 0), rng }
}

// Returns the next hours' readings, with junk in the gaps.
pub fn Building.read(edit self, hours: Size) -> Batch {
  var batch = Batch {}
  for _ in 0..hours {
    swing = daily_swing * (tau * F64(@hour % 24) / 24.0).sin()
    has_power = not (power_cut_start <= @hour < power_cut_start + power_cut_hours)
    for sensor in 0..sensor_count {
      // About twice a year, a sensor goes down for up to three weeks.
      if @rng.below(hours_per_year) < 2 { @down_until[sensor] = @hour + @rng.below(21 * 24) }
      is_present = has_power and @hour >= @down_until[sensor] and not @rng.chance(0.02)
      is_garbled = @rng.chance(0.0001)
      value = if is_present and not is_garbled {
        @walls[sensor].tilt_at(@hour) + swing + noise * @rng.normal()
      } else {
        junk[@rng.below(junk.size)]
      }

      batch.values.push(value)
      batch.present.push(is_present)
    }

    @hour += 1
  }

  batch
}
