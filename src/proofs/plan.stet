// Why a lead that's safe on a line is safe on a circle that's large enough.
part of plan

// How far a write's address is behind a later read's, on a line.
spec fn distance(stage: Stage, pass: Pass, access: Access) -> Int {
  pass.lead.bytes - clashing_lead(stage, pass.direction, access)
}

// All that the plan relies on in a pass.
spec fn suits(stage: Stage, pass: Pass) -> Bool {
  is_smallest_safe(stage, pass.direction, pass.lead.bytes)
    and shows_its_cause(stage, pass.direction, pass.lead)
    and max(size_of(stage.input), size_of(stage.output)) <= pass.needs
    and pass.needs <= size_apart(stage)
    and every access: Access {
      if is_hazard(stage, pass.direction, access) { 0 < distance(stage, pass, access) < pass.needs }
    }
}

spec fn window_end(window: Window, position: Int, length: Int) -> Int {
  min(position * window.stride - window.before + window.size, length)
}

// Just past the last byte in the bottom right step's window.
spec fn end_of_reads(stage: Stage) -> Int {
  (window_end(stage.down, stage.output.height - 1, stage.input.height) - 1) * stage.input.row
    + window_end(stage.across, stage.output.width - 1, stage.input.width) * stage.input.pixel
}

proof fn read_is_inside(stage: Stage, access: Access) {
  require is_step(stage, access.reader), reads(stage, access.reader, access.read)
  claim access.read < end_of_reads(stage)

  input = stage.input
  (x, y) = (access.read % input.row / input.pixel, access.read / input.row)
  mul_monotonic(x + 1, window_end(stage.across, stage.output.width - 1, input.width), input.pixel)
  mul_monotonic(y + 1, window_end(stage.down, stage.output.height - 1, input.height), input.row)
}

proof fn write_is_inside(stage: Stage, access: Access) {
  require is_step(stage, access.writer), writes(stage.output, access.writer, access.written)
  claim 0 <= access.written < size_of(stage.output)
}

// Two addresses that are less than a full turn apart stay apart on the circle.
proof fn stay_apart(first: Int, second: Int, turns: Int, region: Int) {
  require first >= 0, second >= 0, 0 < (first + turns * region - second).abs() < region
  claim first % region != second % region

  whole_turns = first / region + turns - second / region
  if whole_turns > 0 { mul_monotonic(1, whole_turns, region) }
}

proof fn any_offset_is_safe(stage: Stage, pass: Pass, region: Int, input_at: Int, output_at: Int) {
  require suits(stage, pass), region >= pass.needs, region > 0, input_at >= 0
  require output_at
    == (input_at + output_start(stage, pass.direction, pass.lead.bytes)).floor_mod(region)
  claim is_safe_in_region(stage, pass.direction, region, input_at, output_at)

  turns = (input_at + output_start(stage, pass.direction, pass.lead.bytes)).floor_div(region)
  prove every access: Access {
    if is_hazard(stage, pass.direction, access) {
      (output_at + access.written) % region != (input_at + access.read) % region
    }
  } by {
    write_is_inside(stage, access)
    stay_apart(output_at + access.written, input_at + access.read, turns, region)
  }
}
