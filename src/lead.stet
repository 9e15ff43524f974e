// Works out how closely a stage can write behind its own reading.
//
// Going forward, the output starts `lead` bytes before the input starts. Going backward, it ends
// `lead` bytes after the input ends. Either way, each buffer has an edge at which the work begins.
//
// When a step begins, the output is written solidly from its edge to some depth, and the step's
// nearest read is at some depth in the input. The first depth minus the second is the step's
// *overrun*, and the smallest safe lead is the largest overrun. An overrun is a part that depends
// on the column plus a part that depends on the row, so each axis is solved alone, in constant
// time.
import ./chain { Count, Direction, Image, Stage, Step, Window }
import ./rules {
  clashing_lead, is_hazard, is_in_window, is_safe, is_smallest_safe, is_step, output_start, reads,
  runs_before, shows_its_cause, size_of, writes,
}

part proofs/lead

// `writer` writes byte `written` of the output, and `reader` later reads byte `read` of the input.
pub data Access { writer: Step, written: Int, reader: Step, read: Int }

// With a lead of one byte less, `forced_by` would write and read the same address. A lead of 0 has
// no such access.
pub data Lead { bytes: Size, forced_by: Access? }

pub fn smallest_lead(stage: Stage, direction: Direction) -> Lead {
  // This lead is safe, and so is any larger one.
  claim every access: Access {
    if is_hazard(stage, direction, access) {
      clashing_lead(stage, direction, access) < result.bytes
    }
  }

  claim is_smallest_safe(stage, direction, result.bytes)
  claim shows_its_cause(stage, direction, result)

  columns = columns_of(stage)
  rows = rows_of(stage)
  reader = Step { x: columns.worst(direction), y: rows.worst(direction) }
  write_depth = columns.write_depth(direction, reader.x) + rows.write_depth(direction, reader.y)
  read_depth = columns.read_depth(direction, reader.x) + rows.read_depth(direction, reader.y)
  prove read_depth == nearest_read(stage, direction, reader)
  prove every other: Access {
    if is_hazard(stage, direction, other) {
      clashing_lead(stage, direction, other) < write_depth - read_depth
    }
  } by {
    overrun_bounds_hazard(stage, direction, other)
  }

  if write_depth <= read_depth { return Lead { bytes: 0, forced_by: none } }

  written = byte_at(direction, write_depth - 1, stage.output.bytes())
  read = byte_at(direction, read_depth, stage.input.bytes())
  access = Access { writer: stage.output.step_writing(written), written, reader, read }
  proof nearest_is_read(stage, direction, reader, read)
  proof earlier_steps_fill(stage, direction, access.writer, written, reader)
  prove every smaller in 0..write_depth - read_depth { not is_safe(stage, direction, smaller) } by {
    smaller_lead_clashes(stage, direction, access, smaller)
  }

  Lead { bytes: write_depth - read_depth, forced_by: access }
}

// Returns the byte of a buffer that's `depth` bytes in from the edge at which the work begins.
fn byte_at(direction: Direction, depth: Int, buffer_bytes: Count) -> Int {
  match direction {
    :forward => depth
    :backward => buffer_bytes - 1 - depth
  }
}

// One axis of a buffer: `count` units of `unit` bytes each, and then slack up to `total` bytes.
data Line { count: Count, unit: Count, total: Count } where count * unit <= total

data Axis { input: Line, output: Line, window: Window }
  where output.count == window.positions(input.count)

fn columns_of(stage: Stage) -> Axis {
  Axis {
    input: Line { count: stage.input.width, unit: stage.input.pixel, total: stage.input.row },
    output: Line { count: stage.output.width, unit: stage.output.pixel, total: stage.output.row },
    window: stage.across,
  }
}

fn rows_of(stage: Stage) -> Axis {
  Axis {
    input: Line { count: stage.input.height, unit: stage.input.row, total: stage.input.bytes() },
    output: Line {
      count: stage.output.height,
      unit: stage.output.row,
      total: stage.output.bytes(),
    },
    window: stage.down,
  }
}

// Returns how many bytes the positions before this one write.
fn Axis.write_depth(self, direction: Direction, position: Int) -> Int {
  match direction {
    :forward => position * @output.unit
    :backward if position == @output.count - 1 => 0
    :backward => @output.total - (position + 1) * @output.unit
  }
}

// Returns how many bytes lie between the input's edge and the nearest one that this position reads.
fn Axis.read_depth(self, direction: Direction, position: Int) -> Int {
  covered = @window.covers(position, @input.count)
  match direction {
    :forward => covered.start * @input.unit
    :backward => @input.total - covered.end * @input.unit
  }
}

fn Axis.overrun(self, direction: Direction, position: Int) -> Int {
  claim result == overrun_along(self, direction, position)

  @write_depth(direction, position) - @read_depth(direction, position)
}

// Returns a position with the largest overrun. The overrun changes at a steady rate, except where
// the window comes clear of the image's edge and at the last position, which writes the slack. So
// it peaks at an end or beside one of those.
fn Axis.worst(self, direction: Direction) -> Int {
  claim 0 <= result < @output.count
  claim every position in 0..@output.count {
    overrun_along(self, direction, position) <= overrun_along(self, direction, result)
  }

  last = @output.count - 1
  bend = match direction {
    :forward => @window.before / @window.stride
    :backward => (@window.before + @input.count - @window.size).floor_div(@window.stride)
  }

  var worst = 0
  candidates = [bend, bend + 1, last - 1, last]
  for i, candidate in candidates {
    invariant every j in 0..i {
      overruns_at_most(self, direction, candidates[j], overrun_along(self, direction, worst))
    }

    if 0 <= candidate <= last and @overrun(direction, candidate) > @overrun(direction, worst) {
      worst = candidate
    }
  }

  spec most = overrun_along(self, direction, worst)
  prove every position in 0..@output.count { overrun_along(self, direction, position) <= most } by {
    peaks_at_a_candidate(self, direction, bend, most, position)
  }

  worst
}
