test "a building's readings have gaps, and the rest are near the truth" {
  var site = Building(1, has_sway: false)
  batch = site.read(48)
  expect site.hour == 48 and batch.values.size == 48 * sensor_count
  expect 200 < batch.present.count(is_present => not is_present) < 1000

  var garbled = 0
  for i, value in batch.values {
    is_near = value.is_near(site.walls[i % sensor_count].tilt_at(i / sensor_count), 1.0)
    expect batch.present[i] or not is_near
    if batch.present[i] and not is_near { garbled += 1 }
  }

  expect garbled < 20
}

test "its temperatures have gaps of their own, and its walls sway with them" {
  var site = Building(1), still = Building(1, has_sway: false)
  (batch, without) = (site.read(48), still.read(48))
  expect batch.present == without.present and batch.measured != batch.present
  expect 200 < batch.measured.count(is_measured => not is_measured) < 1000

  for i, value in batch.values {
    expect batch.measured[i] or not (-60.0 <= batch.temperatures[i] <= 80.0)
    if i >= 47 * sensor_count and value.abs() < 500.0 {
      sway = site.walls[i % sensor_count].sway * (site.masonry - 10.0)
      swing = 0.05 * (tau * 23.0 / 24.0).sin()
      expect sway != 0.0 and value.is_near(without.values[i] - swing + sway, 1e-9)
    }
  }
}
