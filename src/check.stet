// Runs a plan on labeled bytes. Each byte of the region holds a label that says which byte of which
// buffer was last written there, and each read has to find the label that it expects.
//
// This takes only the region's size, the offsets and the directions from the plan, and knows
// nothing of how leads are worked out.
import ./chain { Chain, Count, Direction, Image, Span, Stage, Step, Window, max_bytes }
import ./lead { Access }
import ./plan { Plan }
import ./rules {
  address_of, direction_writing, has_no_clash, image_in, is_hazard, is_in_window, is_needed,
  is_step, is_written_before, keeps_input, loses_nothing, reads, runs_before, size_of, survives,
  writer_of, writes,
}

part proofs/check

// A byte that was written over while it was still needed. Buffer 0 is the chain's input. `reader`
// is the last step that reads it, or none if it's part of the chain's result.
pub data Lost { buffer: Size, byte: Int, reader: Step? }

// Returns the number of steps that it ran.
pub fn run_labeled(chain: Chain, plan: Plan) -> Int fails Lost {
  require plan.is_shaped_for(chain)

  // It never passes a plan that loses a needed byte, and never fails any other.
  claim succeeds == loses_nothing(chain, plan)
  claim if fails Lost { buffer, .. } { buffer <= chain.links.size }

  // The exception is for the count of steps, which would overflow after 2^63 of them.
  claim never panics except [run_labeled]
  claim terminates

  var region = Region { labels: List.filled(plan.region, u32.max_value()) }
  var input = Buffer { number: 0, offset: plan.offsets[0] }, steps = 0
  spec blank = region.labels
  region.write(input, 0, chain.input().bytes())
  proof input_is_filled(blank, region.labels, input, chain.input())
  for i, link in chain.links {
    invariant region.labels.size == plan.region, input.number == i, input.offset == plan.offsets[i]
    invariant is_filled(region.labels, input, image_in(chain, i), direction_writing(plan, i))
    invariant every j in 0..i { keeps_input(chain.links[j].stage, plan, j) }

    output = Buffer { number: i + 1, offset: plan.offsets[i + 1] }
    region.run(link.stage, plan.passes[i].direction, input, output)
    steps += link.stage.output.width * link.stage.output.height
    input = output
  }

  region.read(input, 0, chain.output().bytes(), reader: none)
  steps
}

data Buffer { number: Size, offset: Size }

// Two bits are enough for the buffer, since a buffer is written in full before it's read, and only
// the next one is written meanwhile. `label_shows_if_intact` proves that.
inline fn Buffer.label(self, byte: Int) -> u32 { u32(@number % 4 * max_bytes + byte) }

type Region { labels: List<u32> }

// A label that's written over never comes back, so a byte that's right at its last read was right
// at all of them. Testing only that read makes the time independent of the window's size.
// `last_reads_decide` proves that it's enough.
fn Region.run(edit self, stage: Stage, direction: Direction, input: Buffer, output: Buffer) {
  proved require @labels.size > 0, output.number == input.number + 1
  claim @labels.size == old @labels.size
  claim succeeds
    == (finds_input(old @labels, input, stage)
      and has_no_clash(stage, direction, @labels.size, input.offset, output.offset))
  claim if fails Lost { buffer, .. } { buffer == input.number }
  claim if succeeds { is_filled(@labels, output, stage.output, direction) }

  spec work = Work { stage, direction, input, output, found: @labels }
  proof last_reads_decide(work)
  (source, target) = (stage.input, stage.output)
  for rows_done in 0..target.height {
    // The labels show just what the steps so far wrote, and those steps found their bytes intact.
    invariant has_filled(work, @labels, step_after(work, rows_done, 0))
    invariant has_read(work, step_after(work, rows_done, 0))

    y = position_after(direction, rows_done, target.height)
    rows = last_read(stage.down, direction, y, target.height, source.height)
    for columns_done in 0..target.width {
      invariant has_filled(work, @labels, step_after(work, rows_done, columns_done))
      invariant has_read(work, step_after(work, rows_done, columns_done))

      x = position_after(direction, columns_done, target.width)
      columns = last_read(stage.across, direction, x, target.width, source.width)
      step = Step { x, y }
      proof block_decides_step(work, @labels, step, columns, rows)
      @read_block(input, source, columns, rows, reader: step)

      written = target.written_in_row(x)
      (start, end) = (y * target.row + written.start, y * target.row + written.end)
      proof step_writes_run(target, step, start, end)
      spec earlier = @labels
      @write(output, start, end)
      proof one_more_step(work, earlier, @labels, step, start, end)
    }
  }
}

// Returns the position that's next along an axis, once so many are done.
inline fn position_after(direction: Direction, done: Int, positions: Count) -> Int {
  match direction {
    :forward => done
    :backward => positions - 1 - done
  }
}

// Returns the pixels that the window covers at this position, and at no later one.
inline fn last_read(
  window: Window,
  direction: Direction,
  position: Int,
  positions: Count,
  length: Count,
) -> Span {
  proved require 0 <= position < positions
  claim 0 <= result.start and result.end <= length
  claim every pixel: Int {
    (result.start <= pixel < result.end)
      == is_last_cover(window, direction, position, positions, length, pixel)
  }

  covered = window.covers(position, length)
  match direction {
    :forward if position + 1 < positions => Span {
      ..covered,
      end: min(covered.end, window.covers(position + 1, length).start),
    }
    :backward if position > 0 => Span {
      ..covered,
      start: max(covered.start, window.covers(position - 1, length).end),
    }
    :forward | :backward => covered
  }
}

// Reads the pixels that are in these columns and rows of the image.
inline fn Region.read_block(
  self,
  buffer: Buffer,
  image: Image,
  columns: Span,
  rows: Span,
  reader: Step,
) {
  proved require @labels.size > 0
  proved require 0 <= columns.start,
    columns.end <= image.width,
    0 <= rows.start,
    rows.end <= image.height
  claim succeeds == every byte in 0..size_of(image) {
    if is_in_block(image, columns, rows, byte) { is_in_place(@labels, buffer, byte) }
  }

  if columns.start >= columns.end { return }
  for row in rows.start..rows.end {
    start = row * image.row + columns.start * image.pixel
    end = row * image.row + columns.end * image.pixel
    @read(buffer, start, end, reader)
  }
}

inline fn Region.read(self, buffer: Buffer, start: Int, end: Int, reader: Step?) {
  proved require @labels.size > 0, 0 <= start, end <= max_bytes
  claim succeeds == every byte in start..end { is_in_place(@labels, buffer, byte) }

  for byte in start..end {
    if @labels[@address(buffer, byte)] != buffer.label(byte) {
      fail Lost { buffer: buffer.number, byte, reader }
    }
  }
}

inline fn Region.write(edit self, buffer: Buffer, start: Int, end: Int) {
  proved require @labels.size > 0, 0 <= start <= end <= max_bytes
  claim has_written(old @labels, @labels, buffer, start, end)

  for byte in start..end { @labels[@address(buffer, byte)] = buffer.label(byte) }
}

// This is (offset + byte) % size without the division. It subtracts at most once if the buffer
// fits.
inline fn Region.address(self, buffer: Buffer, byte: Int) -> Int {
  proved require @labels.size > 0, byte >= 0
  claim result == address_of(@labels.size, buffer.offset, byte)

  var address = buffer.offset + byte
  while address >= @labels.size {
    invariant address >= 0, address % @labels.size == (buffer.offset + byte) % @labels.size

    address -= @labels.size
  }

  address
}
