// Shares a large batch among the cores, each of which feeds strips of neighboring blocks.
part of bank

// How many blocks are in a strip, and how many readings make a batch worth sharing.
const strip_size = 16
const min_for_threads = 10_000

fn is_worth_sharing(batch: Batch, blocks: Size) -> Bool {
  blocks > strip_size and batch.values.size >= min_for_threads and batch.values.size != batch.width
}

fn feed_strips(edit blocks: [Block], tunings: [Tuning], batch: Batch) {
  require blocks.size == (batch.width + lanes - 1) / lanes, tunings.size > 0

  claim every b in 0..blocks.size {
    has_fed(blocks[b], (old blocks)[b], tunings, b, batch, batch.rows())
  }

  blocks.parallel_chunks(strip_size, (first, edit strip) => {
    // The strips before this one have been fed, and the rest are untouched.
    invariant every b in 0..min(first, blocks.size) {
      has_fed(blocks[b], (old blocks)[b], tunings, b, batch, batch.rows())
    }

    invariant every b in first..blocks.size { identical(blocks[b], (old blocks)[b]) }

    // A core fetches past the end of what it's working on. In the list, that would take the next
    // strip's blocks from their own core in every row, and more than double the time.
    var own = [strip[0]; strip_size]
    own[..strip.size].copy_from(strip)
    feed_blocks(edit own[..strip.size], first, tunings, batch)
    strip.copy_from(own[..strip.size])
  })
}

// The same for two lists at once, which `parallel_chunks` can't cut up.
fn feed_strips_with_sways(
  edit blocks: [Block],
  edit sways: [SwayBlock],
  tunings: [Tuning],
  batch: Batch,
) {
  require blocks.size == (batch.width + lanes - 1) / lanes, sways.size == blocks.size
  require tunings.size > 0

  claim every b in 0..blocks.size {
    has_fed_with_sways(
      (blocks[b], sways[b]),
      ((old blocks)[b], (old sways)[b]),
      tunings,
      b,
      batch,
      batch.rows(),
    )
  }

  parallel.each_index(blocks.size.ceil_div(strip_size), n => {
    // The strips before this one have been fed, and the rest are untouched.
    invariant every b in 0..min(n * strip_size, blocks.size) {
      has_fed_with_sways(
        (blocks[b], sways[b]),
        ((old blocks)[b], (old sways)[b]),
        tunings,
        b,
        batch,
        batch.rows(),
      )
    }

    invariant every b in n * strip_size..blocks.size {
      identical(blocks[b], (old blocks)[b]) and identical(sways[b], (old sways)[b])
    }

    edit strip = blocks.chunk_up_to(n, strip_size)
    edit its_sways = sways.chunk_up_to(n, strip_size)

    // The core works on copies, for the reason that `feed_strips` gives.
    size = strip.size
    var own = [strip[0]; strip_size], own_sways = [its_sways[0]; strip_size]
    own[..size].copy_from(strip)
    own_sways[..size].copy_from(its_sways)
    feed_with_sways(edit own[..size], edit own_sways[..size], n * strip_size, tunings, batch)
    strip.copy_from(own[..size])
    its_sways.copy_from(own_sways[..size])
  })
}
