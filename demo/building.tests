test "a building's readings have gaps, and the rest are near the truth" {
  var site = Building(1)
  batch = site.read(48)
  expect site.hour == 48 and batch.values.size == 48 * sensor_count
  expect 200 < batch.present.count(is_present => not is_present) < 1000

  var garbled = 0
  for i, value in batch.values {
    is_near = value.is_near(site.walls[i % sensor_count].tilt_at(i / sensor_count), 1.0)
    expect batch.present[i] or not is_near
    if batch.present[i] and not is_near { garbled += 1 }
  }

  expect garbled < 20
}
