// Why a lead that's safe on a line is safe on a circle that's large enough.
part of passes

// How far a write's address is behind a later read's, on a line.
spec fn distance(stage: Stage, pass: Pass, access: Access) -> Int {
  pass.lead.bytes + pass.extra - clashing_lead(stage, pass.direction, access)
}

// All that the plan relies on in a pass.
pub spec fn is_sound_pass(stage: Stage, pass: Pass) -> Bool {
  is_smallest_safe(stage, pass.direction, pass.lead.bytes)
    and shows_its_cause(stage, pass.direction, pass.lead)
    and max(size_of(stage.input), size_of(stage.output)) <= pass.needs
    and every access: Access {
      if is_hazard(stage, pass.direction, access) { 0 < distance(stage, pass, access) < pass.needs }
    }
}

// A pass at its lead, before any extra bytes.
pub spec fn is_tight(stage: Stage, pass: Pass) -> Bool {
  is_sound_pass(stage, pass)
    and pass.extra == 0
    and pass.lead.bytes <= size_of(stage.output)
    and 0 < reach_of(stage, pass.direction) <= size_of(stage.input)
    and pass.needs == needs_of(stage, pass.direction, pass.lead.bytes)
    and is_smallest_region(stage, pass.direction, pass.lead.bytes, pass.needs)
}

pub spec fn are_tight(chain: Chain, passes: [Pass]) -> Bool {
  passes.size == chain.links.size
    and every i, link in chain.links { is_tight(link.stage, passes[i]) }
}

proof fn read_is_inside(stage: Stage, access: Access) {
  require is_step(stage, access.reader), reads(stage, access.reader, access.read)
  claim access.read < end_of_reads(stage)
}

proof fn write_is_inside(stage: Stage, access: Access) {
  require is_step(stage, access.writer), writes(stage.output, access.writer, access.written)
  claim 0 <= access.written < size_of(stage.output)
}

// Two addresses that are less than a full lap apart stay apart on the circle.
proof fn stay_apart(first: Int, second: Int, laps: Int, region: Int) {
  require first >= 0, second >= 0, 0 < (first + laps * region - second).abs() < region
  claim first % region != second % region

  whole_laps = first / region + laps - second / region
  if whole_laps > 0 { mul_monotonic(1, whole_laps, region) }
}

pub proof fn any_offset_is_safe(
  stage: Stage,
  pass: Pass,
  region: Int,
  input_at: Int,
  output_at: Int,
) {
  require is_sound_pass(stage, pass), region >= pass.needs, region > 0, input_at >= 0
  require output_at
    == (input_at + output_start(stage, pass.direction, pass.lead.bytes + pass.extra)).floor_mod(
      region
    )
  claim is_safe_in_region(stage, pass.direction, region, input_at, output_at)

  laps =
    (input_at + output_start(stage, pass.direction, pass.lead.bytes + pass.extra)).floor_div(region)
  prove every access: Access {
    if is_hazard(stage, pass.direction, access) {
      (output_at + access.written) % region != (input_at + access.read) % region
    }
  } by {
    write_is_inside(stage, access)
    stay_apart(output_at + access.written, input_at + access.read, laps, region)
  }
}

// Extra bytes only put each write further behind the reads, and they count in the stage's needs.
pub proof fn moved_pass_is_sound(stage: Stage, pass: Pass, moved: Pass) {
  require is_tight(stage, pass), moved.direction == pass.direction, moved.lead == pass.lead
  require moved.needs == needs_of(stage, moved.direction, moved.lead.bytes + moved.extra)
  claim is_sound_pass(stage, moved)

  prove every access: Access {
    if is_hazard(stage, moved.direction, access) {
      0 < distance(stage, moved, access) < moved.needs
    }
  } by {
    read_is_inside(stage, access)
  }
}

// What follows shows that no smaller circle would do.

spec fn last_step(stage: Stage, direction: Direction) -> Step {
  match direction {
    :forward => Step { x: stage.output.width - 1, y: stage.output.height - 1 }
    :backward => Step { x: 0, y: 0 }
  }
}

spec fn deepest_read(stage: Stage, direction: Direction) -> Int {
  if direction is :forward { end_of_reads(stage) - 1 } else { 0 }
}

proof fn last_step_reads_deepest(stage: Stage, direction: Direction) {
  claim reads(stage, last_step(stage, direction), deepest_read(stage, direction))
  claim 0 < end_of_reads(stage) <= size_of(stage.input)

  x = window_end(stage.across, stage.output.width - 1, stage.input.width) - 1
  y = window_end(stage.down, stage.output.height - 1, stage.input.height) - 1
  reads_its_pixels(stage, last_step(stage, :forward), x, y, stage.input.pixel - 1)
}

// A stage's reach runs from the edge of its input where it begins, through the farthest byte it
// reads.
pub proof fn reach_ends_at_the_farthest_read(
  stage: Stage,
  direction: Direction,
  step: Step,
  byte: Int,
) {
  spec depth = if direction is :forward { byte + 1 } else { size_of(stage.input) - byte }
  claim if is_step(stage, step) and reads(stage, step, byte) { depth <= reach_of(stage, direction) }
  claim if depth == reach_of(stage, direction) { is_needed(stage, byte) }

  last_step_reads_deepest(stage, direction)
  if is_step(stage, step) and reads(stage, step, byte) {
    read_is_inside(stage, Access { writer: step, written: 0, reader: step, read: byte })
  }
}

// In a smaller circle, one of the bytes in the lead comes around onto the last step's deepest read.
proof fn smaller_region_clashes(stage: Stage, pass: Pass, region: Int) {
  require shows_its_cause(stage, pass.direction, pass.lead)
  require size_of(stage.input) <= region < pass.lead.bytes + reach_of(stage, pass.direction)
  claim not works_in(stage, pass.direction, pass.lead.bytes, region)

  direction = pass.direction
  last_step_reads_deepest(stage, direction)
  if pass.lead.forced_by is some(cause) {
    write_is_inside(stage, cause)
    start = output_start(stage, direction, pass.lead.bytes)
    read = deepest_read(stage, direction)
    written = read - start + if direction is :forward { -region } else { region }
    writer = stage.output.step_writing(written)

    // That byte is no deeper than the one that forces the lead, so it's written before the last
    // step.
    prove is_hazard(stage, direction, Access {
      writer,
      written,
      reader: last_step(stage, direction),
      read,
    })
  }
}

proof fn needs_are_exact(stage: Stage, pass: Pass) {
  require is_sound_pass(stage, pass), pass.extra == 0
  require pass.needs == max(
    max(size_of(stage.input), size_of(stage.output)),
    pass.lead.bytes + reach_of(stage, pass.direction),
  )
  claim is_smallest_region(stage, pass.direction, pass.lead.bytes, pass.needs)

  start = output_start(stage, pass.direction, pass.lead.bytes)
  any_offset_is_safe(stage, pass, pass.needs, 0, start.floor_mod(pass.needs))
  prove every smaller in 0..pass.needs {
    not works_in(stage, pass.direction, pass.lead.bytes, smaller)
  } by {
    if smaller >= max(size_of(stage.input), size_of(stage.output)) {
      smaller_region_clashes(stage, pass, smaller)
    }
  }
}
