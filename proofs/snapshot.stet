// Shows that what `encode` writes, `decode` reads back.
part of snapshot

pub spec fn has_checksum(saved: [u8]) -> Bool {
  4 <= saved.size <= Size.max_items()
    and saved.le32(saved.size - 4) == crc.crc32(0, saved[..saved.size - 4])
}

spec fn has_header(
  header: [u8],
  interval: Interval,
  steps: Size,
  sensors: Size,
  settings: Size,
) -> Bool {
  header.size == header_size
    and header[..tag_size] == Layout.latest.tag.bytes
    and header.load_le64(tag_size) == interval.micros()
    and header.load_le64(tag_size + 8) == steps
    and header.load_le64(tag_size + 16) == sensors
    and header.load_le64(tag_size + 24) == settings
}

spec fn has_columns(columns: [u8], filters: Bank, settings: Size) -> Bool {
  size = 72 * filters.size
  columns.size == size + 40 * settings
    and columns.size <= Size.max_items()
    and min(filters.size, 1) <= settings
    and every i in 0..filters.size {
      identical(
        read_filter(:latest, columns[..size], columns[size..], i, filters.size, settings),
        some(filters.get(i)),
      )
    }
}

spec fn is_saved_in(body: [u8], interval: Interval, steps: Size, filters: Bank) -> Bool {
  settings = min(filters.size, filters.tunings.size * lanes)
  body.size >= header_size
    and has_header(body[..header_size], interval, steps, filters.size, settings)
    and has_columns(body[header_size..], filters, settings)
}

spec fn Snapshot.is_of(self, interval: Interval, steps: Size, filters: Bank) -> Bool {
  @interval == interval
    and @steps == steps
    and @filters.size == filters.size
    and every i in 0..filters.size { identical(@filters[i], filters.get(i)) }
}

proof fn columns_read_back(body: [u8], interval: Interval, steps: Size, filters: Bank) {
  require is_saved_in(body, interval, steps, filters), body.size <= Size.max_items()

  claim body.starts_with(Layout.latest.tag)
  claim read_columns(body, :latest) is some(found) and found.is_of(interval, steps, filters)
}
