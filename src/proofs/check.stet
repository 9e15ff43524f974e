// Why the check passes just the plans that lose no needed byte.
part of check

// Which byte of this buffer a label stands for. For another buffer's label, it's out of range.
spec fn byte_labeled(buffer: Buffer, label: Int) -> Int { label - buffer.number % 4 * max_bytes }

// Which byte of the buffer is at the address where this byte belongs.
spec fn occupant(labels: [u32], buffer: Buffer, byte: Int) -> Int {
  if labels.size == 0 { return -1 }
  byte_labeled(buffer, labels[address_of(labels.size, buffer.offset, byte)])
}

spec fn is_in_place(labels: [u32], buffer: Buffer, byte: Int) -> Bool {
  occupant(labels, buffer, byte) == byte
}

// Writing these bytes in order leaves the last of them at each address, and changes nothing else.
spec fn has_written(before: [u32], after: [u32], buffer: Buffer, start: Int, end: Int) -> Bool {
  region = after.size
  before.size == region
    and every address in 0..region {
      after[address] == before[address]
        or any byte in start..end { address_of(region, buffer.offset, byte) == address }
    }
    and every byte in start..end { start <= occupant(after, buffer, byte) < end }
    and every byte in start..end {
      is_in_place(after, buffer, byte) == every later in byte + 1..end {
        address_of(region, buffer.offset, later) != address_of(region, buffer.offset, byte)
      }
    }
}
