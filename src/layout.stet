// Works out how much further an output has to move to suit its `align` and `whole`.
//
// Count bytes from the buffer's start, and go on counting past its end. The region's size is a
// multiple of `align`, so both settings just limit where the region's end may fall in that count.
// The bytes between two such places are a *block*. A buffer is moved until the region's end is at
// the edge of a block.
import ./chain { Count, Direction, Image, Span, max_bytes, max_region }
import ./proofs/numbers {
  adding_a_multiple, common_multiples, larger_align_is_multiple, multiples_are_apart,
  remainder_of_sum,
}
import ./rules { address_of, is_aligned, is_pixel_whole, size_of, suits_layout }

part proofs/layout

// Returns the fewest bytes that suit, for an image at `offset`. A forward stage's output moves to
// lower addresses, and a backward one's to higher.
pub fn extra_bytes(image: Image, direction: Direction, region: Size, offset: Size) -> Size {
  proved require can_hold(region, image), offset < region <= max_region
  claim is_fewest(image, direction, region, offset, result) and result < region

  // This is the byte at the last address going forward, and at the first going backward.
  byte = if direction is :forward { region - 1 - offset } else { (region - offset) % region }
  run = run_holding(image, byte)
  block = run.block_holding(byte)
  proof nearest_edge_is_fewest(image, direction, region, offset, byte, block.start, block.end)
  if direction is :forward { block.end - 1 - byte } else { byte - block.start }
}

// A stretch of bytes whose blocks have one size, though the last may be cut short.
pub data Run { start: Size, end: Size, block_size: Int }
  where 0 < block_size <= max_bytes * max_bytes

pub fn run_holding(image: Image, byte: Size) -> Run {
  proved require byte < max_region
  claim result.start <= byte < result.end <= max_region and is_run(image, result)
  claim min(result.block_size, result.end - result.start) <= largest_block(image)

  proof larger_align_is_multiple(max_bytes, image.align)
  if image.whole is :byte {
    return Run { start: 0, end: max_region, block_size: image.align }
  }

  if byte >= image.bytes() {
    return Run { start: image.bytes(), end: max_region, block_size: image.align }
  }

  if image.whole is :row {
    return Run { start: 0, end: image.bytes(), block_size: image.row }
  }

  // Unless there's slack that differs from the pixels, the blocks go on from one row to the next.
  block_size = aligned_pixels(image)
  if block_size == image.align or image.slack() == 0 {
    run = Run { start: 0, end: image.bytes(), block_size }
    proof rows_are_a_run(image, run)
    return run
  }

  row_start = byte.round_down(image.row)
  free_slack = row_start + (image.width * image.pixel).round_up(image.align)
  if byte >= free_slack {
    return Run { start: free_slack, end: row_start + image.row, block_size: image.align }
  }

  run = Run { start: row_start, end: free_slack, block_size }
  proof pixels_are_a_run(image, run)
  run
}

// Returns the bytes in the fewest pixels that make a multiple of `align`.
fn aligned_pixels(image: Image) -> Int {
  claim result == least_multiple(image) and result >= image.align

  image.align / image.align.gcd(image.pixel) * image.pixel
}

// No block of the image is larger than this.
pub fn largest_block(image: Image) -> Count {
  match image.whole {
    :byte => image.align
    :pixel => min(aligned_pixels(image), image.row)
    :row => image.row
  }
}

pub fn Run.block_holding(self, byte: Size) -> Span {
  proved require @start <= byte < @end
  claim @start <= result.start <= byte < result.end and (result.start - @start) % @block_size == 0
  claim result.end == min(result.start + @block_size, @end)

  start = @start + (byte - @start).round_down(@block_size)
  Span { start, end: min(start + @block_size, @end) }
}
