// Why the check passes just the plans that lose no needed byte.
part of check

// Which byte of this buffer a label stands for. For another buffer's label, it's out of range.
spec fn byte_labeled(buffer: Buffer, label: Int) -> Int { label - buffer.number % 4 * max_bytes }

// Which byte of the buffer is at the address where this byte belongs.
spec fn occupant(labels: [u32], buffer: Buffer, byte: Int) -> Int {
  if labels.size == 0 { return -1 }
  byte_labeled(buffer, labels[address_of(labels.size, buffer.offset, byte)])
}

spec fn is_in_place(labels: [u32], buffer: Buffer, byte: Int) -> Bool {
  occupant(labels, buffer, byte) == byte
}

// Writing these bytes in order leaves the last of them at each address, and changes nothing else.
spec fn has_written(before: [u32], after: [u32], buffer: Buffer, start: Int, end: Int) -> Bool {
  region = after.size
  before.size == region
    and every address in 0..region {
      after[address] == before[address]
        or any byte in start..end { address_of(region, buffer.offset, byte) == address }
    }
    and every byte in start..end { start <= occupant(after, buffer, byte) < end }
    and every byte in start..end {
      is_in_place(after, buffer, byte) == every later in byte + 1..end {
        address_of(region, buffer.offset, later) != address_of(region, buffer.offset, byte)
      }
    }
}

spec fn is_in_block(image: Image, columns: Span, rows: Span, byte: Int) -> Bool {
  columns.start <= byte % image.row / image.pixel < columns.end
    and rows.start <= byte / image.row < rows.end
}

// One row of a block is a run of bytes.
proof fn row_of_block(image: Image, columns: Span, row: Int, start: Int, end: Int) {
  require 0 <= columns.start < columns.end <= image.width, 0 <= row < image.height
  require start == row * image.row + columns.start * image.pixel
  require end == row * image.row + columns.end * image.pixel
  claim 0 <= start and end <= size_of(image)
  claim every byte in 0..size_of(image) {
    (start <= byte < end)
      == (byte / image.row == row and columns.start <= byte % image.row / image.pixel < columns.end)
  }

  mul_monotonic(columns.end, image.width, image.pixel)
  mul_monotonic(row + 1, image.height, image.row)
}

spec fn next_position(direction: Direction, position: Int) -> Int {
  if direction is :forward { position + 1 } else { position - 1 }
}

// Whether the window covers the pixel at this position, and then stops or leaves it behind.
spec fn is_last_cover(
  window: Window,
  direction: Direction,
  position: Int,
  positions: Int,
  length: Int,
  pixel: Int,
) -> Bool {
  next = next_position(direction, position)
  is_in_window(window, position, length, pixel)
    and not (0 <= next < positions and is_in_window(window, next, length, pixel))
}
