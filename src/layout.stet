// Works out how much further an output has to move to suit its `align` and `whole`.
//
// Count bytes from the buffer's start, and go on counting past its end. The region's size is a
// multiple of `align`, so both settings just limit where the region's end may fall in that count.
// The bytes between two such places are a *block*. A buffer is moved until the region's end is at
// the edge of a block.
import ./chain { Direction, Image, Span, max_bytes }
import ./proofs/numbers {
  adding_a_multiple, common_multiples, larger_align_is_multiple, multiple_of_multiple,
  multiples_are_apart, product_is_multiple, remainder_is, remainder_of_sum,
}
import ./rules { address_of, is_aligned, is_pixel_whole, is_uncut, size_of, suits_layout }
import ./sizes { max_region }

part proofs/layout

// Returns the fewest bytes that suit, for an image at `offset`. A forward stage's output moves to
// lower addresses, and a backward one's to higher.
pub fn extra_bytes(image: Image, direction: Direction, region: Size, offset: Size) -> Size {
  proved require can_hold(region, image), offset < region <= max_region
  claim is_fewest(image, direction, region, offset, result) and result < region

  // This is the byte at the last address going forward, and at the first going backward.
  byte = if direction is :forward { region - 1 - offset } else { (region - offset) % region }
  run = run_holding(image, byte)
  block = run.block_holding(byte)
  proof nearest_edge_is_fewest(image, direction, region, offset, byte, block.start, block.end)
  if direction is :forward { block.end - 1 - byte } else { byte - block.start }
}

// A stretch of bytes whose blocks have one size, though the last may be cut short.
data Run { start: Size, end: Size, block_size: Int } where 0 < block_size <= max_bytes * max_bytes

fn run_holding(image: Image, byte: Size) -> Run {
  proved require byte < max_region
  claim result.start <= byte < result.end and is_run(image, result)

  proof larger_align_is_multiple(max_bytes, image.align)
  if image.whole is :byte {
    return Run { start: 0, end: max_region, block_size: image.align }
  }

  if byte >= image.bytes() {
    return Run { start: image.bytes(), end: max_region, block_size: image.align }
  }

  if image.whole is :row {
    return Run { start: 0, end: image.bytes(), block_size: image.row }
  }

  row_start = byte.round_down(image.row)
  free_slack = row_start + (image.width * image.pixel).round_up(image.align)
  if byte >= free_slack {
    return Run { start: free_slack, end: row_start + image.row, block_size: image.align }
  }

  // The fewest pixels that make a multiple of `align`.
  block_size = image.align / image.align.gcd(image.pixel) * image.pixel
  run = Run { start: row_start, end: free_slack, block_size }
  proof pixels_are_a_run(image, run)
  run
}

fn Run.block_holding(self, byte: Size) -> Span {
  proved require @start <= byte < @end
  claim @start <= result.start <= byte < result.end and (result.start - @start) % @block_size == 0
  claim result.end == min(result.start + @block_size, @end)

  start = @start + (byte - @start).round_down(@block_size)
  Span { start, end: min(start + @block_size, @end) }
}

// A figure that depends on the region's size. If the region grows by a multiple of every `align`,
// up to `lasts` bytes, the figure changes by `slope` for each of those bytes.
pub data Trend { now: Int, slope: Int, lasts: Size }

// Returns how far the region can grow, up to `limit`, before a margin with this slope is used up.
pub fn margin_lasts(margin: Size, slope: Int, limit: Size) -> Size {
  proved require slope > Int.min_value()
  claim result <= limit and every growth in 0..=result { margin + slope * growth >= 0 }

  if slope >= 0 { limit } else { min(limit, margin / -slope) }
}

// `cut` is a byte of the image that lands at address 0, give or take whole turns of the circle.
// Returns what `extra_bytes` does, and the cut once the image has moved that far, as trends.
pub fn extra_trend(image: Image, direction: Direction, region: Size, cut: Trend) -> (Trend, Trend) {
  proved require can_hold(region, image), region <= max_region
  proved require cut.now.abs() <= 2 * region, cut.slope.abs() <= 1 << 60
  claim 0 <= result.0.now < region and 0 <= result.1.now <= region
  claim max(result.0.slope.abs(), result.1.slope.abs()) <= cut.slope.abs() + 3
  claim if image.align == 1 and image.whole is :byte { result.0.now == 0 }
  claim result.0.lasts == result.1.lasts and result.0.lasts <= cut.lasts
  claim every growth in 0..=result.0.lasts {
    if growth % image.align == 0 {
      follows(image, direction, region, cut, result.0, result.1, growth)
    }
  }

  // As in `extra_bytes`. Each turn of the circle that's taken off is longer in a larger region.
  beside_cut = if direction is :forward { cut.now - 1 } else { cut.now }
  byte = beside_cut.floor_mod(region)
  slope = cut.slope - beside_cut.floor_div(region)
  prove -3 <= beside_cut.floor_div(region) <= 2

  run = run_holding(image, byte)
  block = run.block_holding(byte)
  proof block_of_run(image, run, block.start)
  prove is_edge(image, region)
  (edge, extra) = match direction {
    :forward => (block.end, block.end - 1 - byte)
    :backward => (block.start, byte - block.start)
  }

  // The region grows by whole blocks of `align` bytes, so among those the edge keeps pace with the
  // byte. The edge of any other block stays where it is, until the byte leaves that block.
  (bounds, edge_slope) = if run.block_size == image.align {
    (Span { start: run.start, end: run.end }, slope)
  } else {
    (block, 0)
  }

  // The byte has to stay within one turn of the circle, and within those bounds.
  var lasts = margin_lasts(region - 1 - byte, 1 - slope, cut.lasts)
  lasts = margin_lasts(byte - bounds.start, slope, lasts)
  lasts = margin_lasts(bounds.end - 1 - byte, -slope, lasts)
  extra_slope = if direction is :forward { edge_slope - slope } else { slope - edge_slope }
  trends =
    (Trend { now: extra, slope: extra_slope, lasts }, Trend { now: edge, slope: edge_slope, lasts })
  prove every growth in 0..=lasts {
    if growth % image.align == 0 {
      follows(image, direction, region, cut, trends.0, trends.1, growth)
    }
  } by {
    (size, from) = (region + growth, after_growth(cut, growth))
    (byte_then, shift) = (byte + slope * growth, edge_slope * growth)
    prove bounds.start <= byte_then < bounds.end and byte_then < size
    if run.block_size == image.align { block_slides(image, run, block.start, byte, shift) }

    cut_then = if direction is :forward { byte_then + 1 } else { byte_then }
    same_offset(size, from, cut_then, beside_cut.floor_div(region))
    (start, end) = (block.start + shift, block.end + shift)
    nearest_edge_is_fewest(image, direction, size, offset_for(size, from), byte_then, start, end)
  }

  trends
}
