// Works out how much further an output has to move to suit its `align` and `whole`.
//
// Count bytes from the buffer's start, and go on counting past its end. The region's size is a
// multiple of `align`, so both settings just limit where the region's end may fall in that count.
// The bytes between two such places are a *block*. A buffer is moved until the region's end is at
// the edge of a block.
import ./chain { Direction, Image, Span, max_bytes }

// No region is larger than two buffers.
pub const max_region = 2 * max_bytes

// Returns the fewest bytes that suit, for an image at `offset`. A forward stage's output moves to
// lower addresses, and a backward one's to higher.
pub fn extra_bytes(image: Image, direction: Direction, region: Size, offset: Size) -> Size {
  require offset < region

  match direction {
    :forward => {
      at_last_address = region - 1 - offset
      run_holding(image, at_last_address).block_holding(at_last_address).end - 1 - at_last_address
    }
    :backward => {
      at_first_address = (region - offset) % region
      at_first_address - run_holding(image, at_first_address).block_holding(at_first_address).start
    }
  }
}

// A stretch of bytes whose blocks have one size, though the last may be cut short.
data Run { start: Size, end: Size, block_size: Size } where block_size > 0

fn run_holding(image: Image, byte: Size) -> Run {
  if image.whole is :byte {
    return Run { start: 0, end: max_region, block_size: image.align }
  }

  if byte >= image.bytes() {
    return Run { start: image.bytes(), end: max_region, block_size: image.align }
  }

  if image.whole is :row {
    return Run { start: 0, end: image.bytes(), block_size: image.row }
  }

  row_start = byte.round_down(image.row)
  free_slack = row_start + (image.width * image.pixel).round_up(image.align)
  if byte >= free_slack {
    return Run { start: free_slack, end: row_start + image.row, block_size: image.align }
  }

  // The fewest pixels that make a multiple of `align`.
  block_size = image.align / image.align.gcd(image.pixel) * image.pixel
  Run { start: row_start, end: free_slack, block_size }
}

fn Run.block_holding(self, byte: Size) -> Span {
  start = byte - (byte - @start) % @block_size
  Span { start, end: min(start + @block_size, @end) }
}

// A figure that depends on the region's size. If the region grows by a multiple of every `align`,
// up to `lasts` bytes, the figure changes by `slope` for each of those bytes.
pub data Trend { now: Int, slope: Int, lasts: Size }

// Returns how far the region can grow, up to `limit`, before a margin with this slope is used up.
pub fn margin_lasts(margin: Size, slope: Int, limit: Size) -> Size {
  if slope >= 0 { limit } else { min(limit, margin / -slope) }
}

// `cut` is a byte of the image that lands at address 0, give or take whole turns of the circle.
// Returns what `extra_bytes` does, and the cut once the image has moved that far, as trends.
pub fn extra_trend(image: Image, direction: Direction, region: Size, cut: Trend) -> (Trend, Trend) {
  // This is the byte at the last address going forward, and at the first going backward.
  beside_cut = if direction is :forward { cut.now - 1 } else { cut.now }
  byte = beside_cut.floor_mod(region)
  slope = cut.slope - beside_cut.floor_div(region)

  run = run_holding(image, byte)
  block = run.block_holding(byte)
  (edge, extra) = match direction {
    :forward => (block.end, block.end - 1 - byte)
    :backward => (block.start, byte - block.start)
  }

  // The region grows by whole blocks of `align` bytes, so among those the edge keeps pace with the
  // byte. The edge of any other block stays where it is, until the byte leaves that block.
  (bounds, edge_slope) = if run.block_size == image.align {
    (Span { start: run.start, end: run.end }, slope)
  } else {
    (block, 0)
  }

  var lasts = margin_lasts(region - 1 - byte, 1 - slope, cut.lasts)
  lasts = margin_lasts(byte - bounds.start, slope, lasts)
  lasts = margin_lasts(bounds.end - 1 - byte, -slope, lasts)
  extra_slope = if direction is :forward { edge_slope - slope } else { slope - edge_slope }
  (Trend { now: extra, slope: extra_slope, lasts }, Trend { now: edge, slope: edge_slope, lasts })
}
