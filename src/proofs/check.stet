// Why the check passes just the plans that lose no needed byte.
part of check

// Which byte of this buffer a label stands for. For another buffer's label, it's out of range.
spec fn byte_labeled(buffer: Buffer, label: Int) -> Int { label - buffer.number % 4 * max_bytes }

// Which byte of the buffer is at the address where this byte belongs.
spec fn occupant(labels: [u32], buffer: Buffer, byte: Int) -> Int {
  if labels.size == 0 { return -1 }
  byte_labeled(buffer, labels[address_of(labels.size, buffer.offset, byte)])
}

spec fn is_in_place(labels: [u32], buffer: Buffer, byte: Int) -> Bool {
  occupant(labels, buffer, byte) == byte
}

// Writing these bytes in order leaves the last of them at each address, and changes nothing else.
spec fn has_written(before: [u32], after: [u32], buffer: Buffer, start: Int, end: Int) -> Bool {
  region = after.size
  before.size == region
    and every address in 0..region {
      after[address] == before[address]
        or any byte in start..end { address_of(region, buffer.offset, byte) == address }
    }
    and every byte in start..end { start <= occupant(after, buffer, byte) < end }
    and every byte in start..end {
      is_in_place(after, buffer, byte) == every later in byte + 1..end {
        address_of(region, buffer.offset, later) != address_of(region, buffer.offset, byte)
      }
    }
}

spec fn is_in_block(image: Image, columns: Span, rows: Span, byte: Int) -> Bool {
  columns.start <= byte % image.row / image.pixel < columns.end
    and rows.start <= byte / image.row < rows.end
}

spec fn next_position(direction: Direction, position: Int) -> Int {
  if direction is :forward { position + 1 } else { position - 1 }
}

// Whether the window covers the pixel at this position, and then stops or leaves it behind.
spec fn is_last_cover(
  window: Window,
  direction: Direction,
  position: Int,
  positions: Int,
  length: Int,
  pixel: Int,
) -> Bool {
  next = next_position(direction, position)
  is_in_window(window, position, length, pixel)
    and not (0 <= next < positions and is_in_window(window, next, length, pixel))
}

// One stage's run, with the labels that it found when it began.
spec data Work {
  stage: Stage,
  direction: Direction,
  input: Buffer,
  output: Buffer,
  found: List<u32>,
}

// The step that comes after so many whole rows and columns. It's outside the image at an end.
spec fn step_after(work: Work, rows: Size, columns: Size) -> Step {
  image = work.stage.output
  match work.direction {
    :forward => Step { x: columns, y: rows }
    :backward => Step { x: image.width - 1 - columns, y: image.height - 1 - rows }
  }
}

// Whether this is a byte of the output that's written before the step `next`.
spec fn is_done(work: Work, next: Step, byte: Int) -> Bool {
  image = work.stage.output
  0 <= byte < size_of(image) and runs_before(work.direction, writer_of(image, byte), next)
}

spec fn output_address(work: Work, byte: Int) -> Int {
  address_of(work.found.size, work.output.offset, byte)
}

// What the steps before `next` have made of the region. This is `has_written` for all of them.
spec fn has_filled(work: Work, labels: [u32], next: Step) -> Bool {
  image = work.stage.output
  labels.size == work.found.size
    and every address in 0..labels.size {
      labels[address] == work.found[address] or any byte in 0..size_of(image) {
        is_done(work, next, byte) and output_address(work, byte) == address
      }
    }
    and every byte in 0..size_of(image) {
      if is_done(work, next, byte) { is_done(work, next, occupant(labels, work.output, byte)) }
    }
    and every byte in 0..size_of(image) {
      if is_done(work, next, byte) {
        is_in_place(labels, work.output, byte) == every later in 0..size_of(image) {
          if is_done(work, next, later) and is_written_before(image, work.direction, byte, later) {
            output_address(work, later) != output_address(work, byte)
          }
        }
      }
    }
}

// A buffer has been written in full, so its labels say just which of its bytes survived that.
spec fn is_filled(labels: [u32], buffer: Buffer, image: Image, direction: Direction) -> Bool {
  every byte in 0..size_of(image) {
    is_in_place(labels, buffer, byte)
      == survives(image, direction, labels.size, buffer.offset, byte)
  }
}

proof fn one_writer(image: Image, first: Step, second: Step, byte: Int) {
  require 0 <= first.x < image.width, 0 <= second.x < image.width
  require writes(image, first, byte), writes(image, second, byte)
  claim first == second
}

// Whether the step writes just the bytes from `start` up to `end`.
spec fn is_run_of(image: Image, step: Step, start: Int, end: Int) -> Bool {
  0 <= start <= end <= size_of(image) and every byte in 0..size_of(image) {
    (start <= byte < end) == (writer_of(image, byte) == step)
  }
}

proof fn step_writes_run(image: Image, step: Step, start: Int, end: Int) {
  require 0 <= step.x < image.width, 0 <= step.y < image.height
  require start == step.y * image.row + step.x * image.pixel
  require end
    == step.y * image.row
      + if step.x == image.width - 1 { image.row } else { (step.x + 1) * image.pixel }
  claim is_run_of(image, step, start, end)
}

proof fn one_more_step(work: Work, before: [u32], after: [u32], step: Step, start: Int, end: Int) {
  require after.size > 0, is_step(work.stage, step), is_run_of(work.stage.output, step, start, end)
  require has_filled(work, before, step), has_written(before, after, work.output, start, end)
  claim has_filled(work, after, Step { ..step, x: next_position(work.direction, step.x) })
}

// Follows the window from a position at which it covers the pixel, to the last one that does.
spec fn last_cover(
  window: Window,
  direction: Direction,
  position: Int,
  positions: Int,
  length: Int,
  pixel: Int,
) -> Int {
  decreases if direction is :forward { positions - position } else { position }
  claim if 0 <= position < positions and is_in_window(window, position, length, pixel) {
    is_last_cover(window, direction, result, positions, length, pixel)
      and if direction is :forward {
        position <= result < positions
      } else {
        0 <= result <= position
      }
  }

  next = next_position(direction, position)
  if not (0 <= next < positions and is_in_window(window, next, length, pixel)) { return position }
  last_cover(window, direction, next, positions, length, pixel)
}

// Whether this step is the one at which the check tests the byte.
spec fn reads_last(stage: Stage, direction: Direction, step: Step, byte: Int) -> Bool {
  (input, output) = (stage.input, stage.output)
  is_step(stage, step)
    and 0 <= byte < size_of(input)
    and is_last_cover(
      stage.across,
      direction,
      step.x,
      output.width,
      input.width,
      byte % input.row / input.pixel,
    )
    and is_last_cover(stage.down, direction, step.y, output.height, input.height, byte / input.row)
}

// Every byte that a step reads is tested, at that step or a later one.
spec fn last_reader(stage: Stage, direction: Direction, step: Step, byte: Int) -> Step {
  opaque

  claim if is_step(stage, step) and reads(stage, step, byte) {
    reads_last(stage, direction, result, byte) and not runs_before(direction, result, step)
  }

  if not (is_step(stage, step) and reads(stage, step, byte)) { return step }
  (input, output) = (stage.input, stage.output)
  Step {
    x: last_cover(
      stage.across,
      direction,
      step.x,
      output.width,
      input.width,
      byte % input.row / input.pixel,
    ),
    y: last_cover(stage.down, direction, step.y, output.height, input.height, byte / input.row),
  }
}

// Every byte that the stage needs is in place when it begins.
spec fn finds_input(labels: [u32], input: Buffer, stage: Stage) -> Bool {
  every byte in 0..size_of(stage.input) {
    if is_needed(stage, byte) { is_in_place(labels, input, byte) }
  }
}

// The input's byte was in place at first, and no step before this one has written over it.
spec fn is_intact(work: Work, step: Step, byte: Int) -> Bool {
  is_in_place(work.found, work.input, byte) and every written in 0..size_of(work.stage.output) {
    if is_done(work, step, written) {
      output_address(work, written) != address_of(work.found.size, work.input.offset, byte)
    }
  }
}

// Every byte that this step is the last to read is intact.
spec fn step_passes(work: Work, step: Step) -> Bool {
  opaque
  every byte in 0..size_of(work.stage.input) {
    if reads_last(work.stage, work.direction, step, byte) { is_intact(work, step, byte) }
  }
}

spec fn has_read(work: Work, next: Step) -> Bool {
  every step: Step {
    if is_step(work.stage, step) and runs_before(work.direction, step, next) {
      step_passes(work, step)
    }
  }
}

// Why two bits are enough for the buffer: a stage only writes its output's labels, and those can't
// be taken for its input's.
proof fn label_shows_if_intact(work: Work, labels: [u32], step: Step, byte: Int) {
  require work.output.number == work.input.number + 1, labels.size > 0
  require has_filled(work, labels, step), 0 <= byte < size_of(work.stage.input)
  claim is_in_place(labels, work.input, byte) == is_intact(work, step, byte)
}

proof fn block_decides_step(work: Work, labels: [u32], step: Step, columns: Span, rows: Span) {
  spec stage = work.stage

  require work.output.number == work.input.number + 1,
    labels.size > 0,
    has_filled(work, labels, step)
  require every byte in 0..size_of(stage.input) {
    is_in_block(stage.input, columns, rows, byte) == reads_last(stage, work.direction, step, byte)
  }

  claim step_passes(work, step) == every byte in 0..size_of(stage.input) {
    if is_in_block(stage.input, columns, rows, byte) { is_in_place(labels, work.input, byte) }
  }

  prove every byte in 0..size_of(stage.input) {
    is_in_place(labels, work.input, byte) == is_intact(work, step, byte)
  } by {
    label_shows_if_intact(work, labels, step, byte)
  }
}

spec fn every_step_passes(work: Work) -> Bool {
  every step: Step {
    if is_step(work.stage, step) { step_passes(work, step) }
  }
}

// Why testing a byte's last read is enough: a write that comes before any read of it comes before
// that one too.
proof fn last_reads_decide(work: Work) {
  spec (stage, direction) = (work.stage, work.direction)
  claim every_step_passes(work)
    == (finds_input(work.found, work.input, stage)
      and has_no_clash(stage, direction, work.found.size, work.input.offset, work.output.offset))

  if every_step_passes(work) {
    prove every byte in 0..size_of(stage.input) {
      every step: Step {
        if is_step(stage, step) and reads(stage, step, byte) { is_intact(work, step, byte) }
      }
    } by {
      prove is_intact(work, last_reader(stage, direction, step, byte), byte)
    }

    prove every access: Access {
      if is_hazard(stage, direction, access) {
        output_address(work, access.written)
          != address_of(work.found.size, work.input.offset, access.read)
      }
    } by {
      one_writer(
        stage.output,
        access.writer,
        writer_of(stage.output, access.written),
        access.written,
      )
    }
  } else if finds_input(work.found, work.input, stage)
      and has_no_clash(stage, direction, work.found.size, work.input.offset, work.output.offset) {
    prove every step: Step {
      if is_step(stage, step) { step_passes(work, step) }
    } by {
      prove every read in 0..size_of(stage.input) {
        if reads_last(stage, direction, step, read) { is_intact(work, step, read) }
      } by {
        prove every written in 0..size_of(stage.output) {
          if is_done(work, step, written) {
            output_address(work, written) != address_of(work.found.size, work.input.offset, read)
          }
        } by {
          prove is_hazard(stage, direction, Access {
            writer: writer_of(stage.output, written),
            written,
            reader: step,
            read,
          })
        }
      }
    }
  }
}

// The chain's input is written in one run, which is the order that forward steps would use.
proof fn input_is_filled(before: [u32], after: [u32], buffer: Buffer, image: Image) {
  require has_written(before, after, buffer, 0, size_of(image))
  claim is_filled(after, buffer, image, :forward)

  prove every first in 0..size_of(image) {
    every second in 0..size_of(image) {
      is_written_before(image, :forward, first, second) == (first < second)
    }
  }
}
