// Why the largest overrun is the smallest safe lead.
part of lead

// These are the code's depths in exact arithmetic, for one axis and then for a whole step.

spec fn written_along(output: Line, direction: Direction, position: Int) -> Int {
  if direction is :forward { return position * output.unit }
  if position == output.count - 1 { 0 } else { output.total - (position + 1) * output.unit }
}

spec fn first_covered(window: Window, position: Int) -> Int {
  max(position * window.stride - window.before, 0)
}

spec fn end_covered(window: Window, position: Int, length: Int) -> Int {
  min(position * window.stride - window.before + window.size, length)
}

spec fn unread_along(axis: Axis, direction: Direction, position: Int) -> Int {
  if direction is :forward {
    return first_covered(axis.window, position) * axis.input.unit
  }

  axis.input.total - end_covered(axis.window, position, axis.input.count) * axis.input.unit
}

spec fn overrun_along(axis: Axis, direction: Direction, position: Int) -> Int {
  written_along(axis.output, direction, position) - unread_along(axis, direction, position)
}

spec fn written_before(stage: Stage, direction: Direction, step: Step) -> Int {
  written_along(columns_of(stage).output, direction, step.x)
    + written_along(rows_of(stage).output, direction, step.y)
}

spec fn nearest_read(stage: Stage, direction: Direction, step: Step) -> Int {
  unread_along(columns_of(stage), direction, step.x)
    + unread_along(rows_of(stage), direction, step.y)
}

spec fn depth_of(direction: Direction, byte: Int, image: Image) -> Int {
  if direction is :forward { byte } else { size_of(image) - 1 - byte }
}

spec fn overruns_at_most(axis: Axis, direction: Direction, position: Int, most: Int) -> Bool {
  if 0 <= position < axis.output.count { overrun_along(axis, direction, position) <= most }
}

// The window is cut off by the edge on one side of the bend, and is clear of it on the other.
spec fn is_bend(axis: Axis, direction: Direction, bend: Int) -> Bool {
  window = axis.window
  travel = if direction is :forward {
    window.before
  } else {
    window.before + axis.input.count - window.size
  }

  bend * window.stride <= travel < (bend + 1) * window.stride
}

// A straight line is highest at one of its ends.
proof fn line_peaks(slope: Int, low: Int, middle: Int, high: Int) {
  require low <= middle <= high
  claim middle * slope <= low * slope or middle * slope <= high * slope
}

proof fn peaks_at_a_candidate(
  axis: Axis,
  direction: Direction,
  bend: Int,
  most: Int,
  position: Int,
) {
  require is_bend(axis, direction, bend), 0 <= position < axis.output.count
  require overruns_at_most(axis, direction, 0, most)
  require overruns_at_most(axis, direction, bend, most),
    overruns_at_most(axis, direction, bend + 1, most)
  require overruns_at_most(axis, direction, axis.output.count - 2, most)
  require overruns_at_most(axis, direction, axis.output.count - 1, most)
  claim overrun_along(axis, direction, position) <= most

  last = if direction is :forward { axis.output.count - 1 } else { axis.output.count - 2 }
  if position <= last {
    if position <= bend {
      peaks_on_one_side(axis, direction, bend, 0, position, min(bend, last))
    } else {
      peaks_on_one_side(axis, direction, bend, max(bend + 1, 0), position, last)
    }
  }
}

proof fn peaks_on_one_side(
  axis: Axis,
  direction: Direction,
  bend: Int,
  low: Int,
  middle: Int,
  high: Int,
) {
  require is_bend(axis, direction, bend), 0 <= low <= middle <= high, high <= bend or bend < low
  require direction is :forward or high < axis.output.count - 1
  claim overrun_along(axis, direction, middle) <= overrun_along(axis, direction, low)
    or overrun_along(axis, direction, middle) <= overrun_along(axis, direction, high)

  stride = axis.window.stride
  mul_monotonic(low, middle, stride)
  mul_monotonic(middle, high, stride)
  if high <= bend {
    mul_monotonic(high, bend, stride)
  } else {
    mul_monotonic(bend + 1, low, stride)
  }

  line_peaks(axis.output.unit - stride * axis.input.unit, low, middle, high)
  line_peaks(stride * axis.input.unit - axis.output.unit, low, middle, high)
}

// The steps before this one write exactly the bytes up to its write depth.
proof fn earlier_steps_fill(
  stage: Stage,
  direction: Direction,
  writer: Step,
  byte: Int,
  step: Step,
) {
  require is_step(stage, writer), is_step(stage, step), writes(stage.output, writer, byte)
  claim 0 <= byte < size_of(stage.output)
  claim runs_before(direction, writer, step)
    == (depth_of(direction, byte, stage.output) < written_before(stage, direction, step))

  output = stage.output
  mul_monotonic(writer.y + 1, output.height, output.row)
}

proof fn no_read_is_nearer(stage: Stage, direction: Direction, step: Step, byte: Int) {
  require is_step(stage, step), reads(stage, step, byte)
  claim depth_of(direction, byte, stage.input) >= nearest_read(stage, direction, step)

  input = stage.input
  (x, y) = (byte % input.row / input.pixel, byte / input.row)

  // The byte is part of pixel (x, y), which is inside the window.
  prove y * input.row + x * input.pixel <= byte < y * input.row + (x + 1) * input.pixel
  mul_monotonic(x + 1, end_covered(stage.across, step.x, input.width), input.pixel)
  mul_monotonic(y + 1, end_covered(stage.down, step.y, input.height), input.row)
}

pub proof fn reads_its_pixels(stage: Stage, step: Step, x: Int, y: Int, part: Int) {
  require is_in_window(stage.across, step.x, stage.input.width, x)
  require is_in_window(stage.down, step.y, stage.input.height, y)
  require 0 <= part < stage.input.pixel
  claim reads(stage, step, y * stage.input.row + x * stage.input.pixel + part)

  input = stage.input
  mul_monotonic(x + 1, input.width, input.pixel)
}

proof fn nearest_is_read(stage: Stage, direction: Direction, step: Step, byte: Int) {
  require is_step(stage, step)
  require depth_of(direction, byte, stage.input) == nearest_read(stage, direction, step)
  claim reads(stage, step, byte)

  if direction is :forward {
    reads_its_pixels(
      stage,
      step,
      first_covered(stage.across, step.x),
      first_covered(stage.down, step.y),
      0,
    )
  } else {
    x = end_covered(stage.across, step.x, stage.input.width) - 1
    y = end_covered(stage.down, step.y, stage.input.height) - 1
    reads_its_pixels(stage, step, x, y, stage.input.pixel - 1)
  }
}

proof fn overrun_bounds_hazard(stage: Stage, direction: Direction, access: Access) {
  require is_hazard(stage, direction, access)
  claim clashing_lead(stage, direction, access)
    < overrun_along(columns_of(stage), direction, access.reader.x)
      + overrun_along(rows_of(stage), direction, access.reader.y)

  earlier_steps_fill(stage, direction, access.writer, access.written, access.reader)
  no_read_is_nearer(stage, direction, access.reader, access.read)
}

// The output has no gaps, so a smaller lead only brings an earlier write onto the same read.
proof fn smaller_lead_clashes(stage: Stage, direction: Direction, access: Access, lead: Int) {
  require is_hazard(stage, direction, access), 0 <= lead <= clashing_lead(stage, direction, access)
  claim not is_safe(stage, direction, lead)

  earlier_steps_fill(stage, direction, access.writer, access.written, access.reader)

  written = access.read - output_start(stage, direction, lead)
  writer = stage.output.step_writing(written)
  earlier_steps_fill(stage, direction, writer, written, access.reader)
  prove is_hazard(stage, direction, Access { ..access, writer, written })
}
