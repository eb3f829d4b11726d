// Shows that what `encode` writes, `decode` reads back.
part of snapshot

pub spec fn has_checksum(saved: [u8]) -> Bool {
  size = saved.size - checksum_size
  0 <= size and saved.size <= Size.max_items() and saved.le32(size) == crc.crc32(0, saved[..size])
}

spec fn has_header(header: [u8], shape: Shape, interval: Interval, steps: Size) -> Bool {
  header.size == header_size
    and header[..tag_size] == shape.layout.tag.bytes
    and header.load_le64(tag_size) == interval.micros()
    and header.load_le64(tag_size + word_size) == steps
    and header.load_le64(tag_size + 2 * word_size) == shape.sensors
    and header.load_le64(tag_size + 3 * word_size) == shape.tunings
}

// The section has this many columns, and no more words in each than the blocks have lanes.
spec fn Section.fits(self, columns: Size, blocks: Int) -> Bool {
  @bytes.size == section_size(columns, @height)
    and @bytes.size <= Size.max_items()
    and @height <= blocks * lanes
}

spec fn has_filters(states: Section, tunings: Section, bank: Bank) -> Bool {
  states.fits(fullest.state_columns, bank.blocks.size)
    and tunings.fits(fullest.tuning_columns, bank.tunings.size)
    and states.height == bank.size
    and min(bank.size, 1) <= tunings.height
    and every i in 0..bank.size {
      identical(
        read_filter(fullest, states, tunings, i),
        some(Filter { ..bank.get(i), sway: none, streak: none }),
      )
    }
}

spec fn has_sways(section: Section, sways: [SwayBlock]) -> Bool {
  section.fits(fullest.sway_columns, sways.size) and every i in 0..section.height {
    spec sway = sways[i / lanes].get(i % lanes)
    is_corrected(section, i) == (sway is not none)
      and (sway is none or identical(read_sway(section, i), sway))
  }
}

spec fn has_streaks(section: Section, streaks: [StreakBlock]) -> Bool {
  section.fits(fullest.streak_columns, streaks.size) and every i in 0..section.height {
    spec streak = streaks[i / lanes].get(i % lanes)
    has_limit(section, i) == (streak is not none)
      and (streak is none or identical(read_streak(section, i), streak))
  }
}

spec fn is_saved_in(body: [u8], interval: Interval, steps: Size, bank: Bank) -> Bool {
  shape = Shape.of(bank)
  if body.size != shape.body_size() or body.size > Size.max_items() { return false }

  sections = shape.sections(body)
  has_header(body[..header_size], shape, interval, steps)
    and has_filters(sections.states, sections.tunings, bank)
    and (bank.sways.is_empty() or has_sways(sections.sways, bank.sways))
    and (bank.streaks.is_empty() or has_streaks(sections.streaks, bank.streaks))
}

spec fn Snapshot.is_of(self, interval: Interval, steps: Size, bank: Bank) -> Bool {
  @interval == interval
    and @steps == steps
    and @filters.size == bank.size
    and every i in 0..bank.size { identical(@filters[i], bank.get(i)) }
}

proof fn columns_read_back(body: [u8], interval: Interval, steps: Size, bank: Bank) {
  require is_saved_in(body, interval, steps, bank)

  claim layout_of(body) == layout_for(bank)
  claim read_columns(body, layout_for(bank)) is some(found) and found.is_of(interval, steps, bank)

  spec sections = Shape.of(bank).sections(body)
  prove every i in 0..bank.size {
    identical(
      read_filter(sections.layout, sections.states, sections.tunings, i),
      some(Filter { ..bank.get(i), sway: none, streak: none }),
    )
  }

  prove every i in 0..bank.size { identical(read_sensor(sections, i), some(bank.get(i))) }
}
