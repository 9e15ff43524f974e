// Works out how much further an output has to move to suit its `align` and `whole`.
//
// Count bytes from the buffer's start, and go on counting past its end. The region's size is a
// multiple of `align`, so both settings just limit where the region's end may fall in that count.
// The bytes between two such places are a *block*. A buffer is moved until the region's end is at
// the edge of a block.
import ./chain { Direction, Image, Span }

// Returns the fewest bytes that suit, for an image at `offset`. A forward stage's output moves to
// lower addresses, and a backward one's to higher.
pub fn extra_bytes(image: Image, direction: Direction, region: Size, offset: Size) -> Size {
  require offset < region

  match direction {
    :forward => {
      at_last_address = region - 1 - offset
      block_holding(image, at_last_address).end - 1 - at_last_address
    }
    :backward => {
      at_first_address = (region - offset) % region
      at_first_address - block_holding(image, at_first_address).start
    }
  }
}

fn block_holding(image: Image, byte: Size) -> Span {
  aligned = byte.round_down(image.align)
  unprotected = Span { start: aligned, end: aligned + image.align }
  if image.whole is :byte or byte >= image.bytes() { return unprotected }

  row_start = byte.round_down(image.row)
  if image.whole is :row { return Span { start: row_start, end: row_start + image.row } }

  free_slack = row_start + (image.width * image.pixel).round_up(image.align)
  if byte >= free_slack { return unprotected }

  // The fewest pixels that make a multiple of `align`.
  size = image.align / image.align.gcd(image.pixel) * image.pixel
  start = row_start + (byte - row_start).round_down(size)
  Span { start, end: min(start + size, free_slack) }
}
