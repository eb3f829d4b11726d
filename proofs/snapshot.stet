// Shows that what `encode` writes, `decode` reads back.
part of snapshot

pub spec fn has_checksum(saved: [u8]) -> Bool {
  4 <= saved.size <= Size.max_items()
    and saved.le32(saved.size - 4) == crc.crc32(0, saved[..saved.size - 4])
}

spec fn has_header(
  header: [u8],
  layout: Layout,
  interval: Interval,
  steps: Size,
  sensors: Size,
  settings: Size,
) -> Bool {
  header.size == header_size
    and header[..tag_size] == layout.tag.bytes
    and header.load_le64(tag_size) == interval.micros()
    and header.load_le64(tag_size + 8) == steps
    and header.load_le64(tag_size + 16) == sensors
    and header.load_le64(tag_size + 24) == settings
}

spec fn has_columns(columns: [u8], filters: Bank, settings: Size) -> Bool {
  size = 72 * filters.size
  columns.size == size + 40 * settings
    and columns.size <= Size.max_items()
    and min(filters.size, 1) <= settings
    and every i in 0..filters.size {
      identical(
        read_filter(:third, columns[..size], columns[size..], i, filters.size, settings),
        some(Filter { ..filters.get(i), sway: none, streak: none }),
      )
    }
}

spec fn has_sways(columns: [u8], sways: [SwayBlock], sensors: Size) -> Bool {
  columns.size == 64 * sensors
    and columns.size <= Size.max_items()
    and sensors <= sways.size * lanes
    and every i in 0..sensors {
      spec sway = sways[i / lanes].get(i % lanes)
      is_corrected(columns, i, sensors) == (sway is not none)
        and (sway is none or identical(read_sway(columns, i, sensors), sway))
    }
}

spec fn has_streaks(columns: [u8], streaks: [StreakBlock], sensors: Size) -> Bool {
  columns.size == 24 * sensors
    and columns.size <= Size.max_items()
    and sensors <= streaks.size * lanes
    and every i in 0..sensors {
      spec streak = streaks[i / lanes].get(i % lanes)
      has_limit(columns, i, sensors) == (streak is not none)
        and (streak is none or identical(read_streak(columns, i, sensors), streak))
    }
}

spec fn is_saved_in(body: [u8], interval: Interval, steps: Size, filters: Bank) -> Bool {
  settings = min(filters.size, filters.tunings.size * lanes)
  sways_start = header_size + 72 * filters.size + 40 * settings
  streaks_start = sways_start + (if filters.sways.is_empty() { 0 } else { 64 * filters.size })
  body.size == streaks_start + (if filters.streaks.is_empty() { 0 } else { 24 * filters.size })
    and has_header(
      body[..header_size],
      layout_for(filters),
      interval,
      steps,
      filters.size,
      settings,
    )
    and has_columns(body[header_size..sways_start], filters, settings)
    and (filters.sways.is_empty()
      or has_sways(body[sways_start..streaks_start], filters.sways, filters.size))
    and (filters.streaks.is_empty()
      or has_streaks(body[streaks_start..], filters.streaks, filters.size))
}

spec fn Snapshot.is_of(self, interval: Interval, steps: Size, filters: Bank) -> Bool {
  @interval == interval
    and @steps == steps
    and @filters.size == filters.size
    and every i in 0..filters.size { identical(@filters[i], filters.get(i)) }
}

proof fn columns_read_back(body: [u8], interval: Interval, steps: Size, filters: Bank) {
  require is_saved_in(body, interval, steps, filters), body.size <= Size.max_items()

  claim layout_of(body) == layout_for(filters)
  claim read_columns(body, layout_for(filters)) is some(found)
    and found.is_of(interval, steps, filters)

  spec sensors = filters.size
  spec settings = min(sensors, filters.tunings.size * lanes)
  spec columns = body[header_size..]
  spec layout = layout_for(filters)
  spec state_words = layout.state_columns * sensors
  spec filter_words = state_words + layout.setting_columns * settings
  spec sways_end = filter_words + layout.sway_columns * sensors

  // Without these, the proof needs a long search.
  prove state_words == 9 * sensors and filter_words == 9 * sensors + 5 * settings
  prove sways_end == filter_words + (if filters.sways.is_empty() { 0 } else { 8 * sensors })
  prove columns.size == 8 * (sways_end + layout.streak_columns * sensors)

  spec states = columns[..8 * state_words]
  spec tunings = columns[8 * state_words..8 * filter_words]
  spec sways = columns[8 * filter_words..8 * sways_end]
  spec streaks = columns[8 * sways_end..]
  prove every i in 0..sensors {
    identical(
      read_filter(layout, states, tunings, i, sensors, settings),
      some(Filter { ..filters.get(i), sway: none, streak: none }),
    )
  }

  prove every i in 0..sensors {
    identical(
      read_sensor(layout, states, tunings, sways, streaks, i, sensors, settings),
      some(filters.get(i)),
    )
  }
}
