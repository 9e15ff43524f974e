// The terms that the claims use, stated for single bytes. None of this is built, and it calls none
// of the planner's code, so that one slip can't change both.
import ./chain { Chain, Direction, Image, Link, Stage, Step, Window, max_region }
import ./lead { Access, Lead }
import ./passes { Pass }
import ./plan { Plan }

pub spec fn size_of(image: Image) -> Int { image.height * image.row }

// The memory that a stage takes with its input and output kept separate.
pub spec fn size_apart(stage: Stage) -> Int { size_of(stage.input) + size_of(stage.output) }

// Buffer 0 is the chain's input, and buffer n is the output of its nth stage.
pub spec fn image_in(chain: Chain, buffer: Int) -> Image {
  if 0 < buffer <= chain.links.size {
    chain.links[buffer - 1].stage.output
  } else {
    chain.links[0].stage.input
  }
}

pub spec fn is_step(stage: Stage, step: Step) -> Bool {
  0 <= step.x < stage.output.width and 0 <= step.y < stage.output.height
}

// Whether the window lies within the image and its padding at this position.
pub spec fn window_fits(window: Window, position: Int, length: Int) -> Bool {
  start = position * window.stride - window.before
  position >= 0 and start + window.size <= length + window.after
}

// The other terms take the output's size as given. This says that it's the right one: the output
// has a pixel for each place where the window fits, and no others.
pub proof fn steps_are_where_the_window_fits(stage: Stage, step: Step) {
  claim is_step(stage, step)
    == (window_fits(stage.across, step.x, stage.input.width)
      and window_fits(stage.down, step.y, stage.input.height))
}

pub spec fn runs_before(direction: Direction, first: Step, second: Step) -> Bool {
  match direction {
    :forward => first.y < second.y or (first.y == second.y and first.x < second.x)
    :backward => first.y > second.y or (first.y == second.y and first.x > second.x)
  }
}

pub spec fn writes(output: Image, step: Step, byte: Int) -> Bool {
  start = step.y * output.row + step.x * output.pixel
  end = if step.x == output.width - 1 { (step.y + 1) * output.row } else { start + output.pixel }
  start <= byte < end
}

pub spec fn is_in_window(window: Window, position: Int, length: Int, pixel: Int) -> Bool {
  start = position * window.stride - window.before
  0 <= pixel < length and start <= pixel < start + window.size
}

pub spec fn reads(stage: Stage, step: Step, byte: Int) -> Bool {
  input = stage.input
  byte >= 0
    and is_in_window(stage.across, step.x, input.width, byte % input.row / input.pixel)
    and is_in_window(stage.down, step.y, input.height, byte / input.row)
}

// Whether the stage really makes this write, and makes this read in a later step.
pub spec fn is_hazard(stage: Stage, direction: Direction, access: Access) -> Bool {
  is_step(stage, access.writer)
    and is_step(stage, access.reader)
    and runs_before(direction, access.writer, access.reader)
    and writes(stage.output, access.writer, access.written)
    and reads(stage, access.reader, access.read)
}

// Where a lead puts the output's first byte, if the input's first byte is at 0.
pub spec fn output_start(stage: Stage, direction: Direction, lead: Int) -> Int {
  match direction {
    :forward => -lead
    :backward => size_of(stage.input) + lead - size_of(stage.output)
  }
}

// The lead at which the access's write and read have the same address.
pub spec fn clashing_lead(stage: Stage, direction: Direction, access: Access) -> Int {
  match direction {
    :forward => access.written - access.read
    :backward => access.read - access.written - output_start(stage, direction, 0)
  }
}

// With this lead, no write lands on a byte that a later step reads.
pub spec fn is_safe(stage: Stage, direction: Direction, lead: Int) -> Bool {
  every access: Access {
    if is_hazard(stage, direction, access) {
      output_start(stage, direction, lead) + access.written != access.read
    }
  }
}

pub spec fn is_smallest_safe(stage: Stage, direction: Direction, lead: Int) -> Bool {
  is_safe(stage, direction, lead)
    and every smaller in 0..lead { not is_safe(stage, direction, smaller) }
}

// Any lead but 0 comes with a real access, whose write would land on its read with one byte less.
pub spec fn shows_its_cause(stage: Stage, direction: Direction, lead: Lead) -> Bool {
  access = lead.forced_by else return lead.bytes == 0
  lead.bytes > 0
    and is_hazard(stage, direction, access)
    and output_start(stage, direction, lead.bytes - 1) + access.written == access.read
}

// With the two buffers at these offsets of a circular region, each of them fits, and no write lands
// on a byte that a later step reads.
pub spec fn is_safe_in_region(
  stage: Stage,
  direction: Direction,
  region: Int,
  input_at: Int,
  output_at: Int,
) -> Bool {
  size_of(stage.input) <= region and size_of(stage.output) <= region and every access: Access {
    if is_hazard(stage, direction, access) {
      (output_at + access.written) % region != (input_at + access.read) % region
    }
  }
}

// Whether the stage is safe by itself with this lead, in a circular region of this size.
pub spec fn works_in(stage: Stage, direction: Direction, lead: Int, region: Int) -> Bool {
  region > 0
    and is_safe_in_region(
      stage,
      direction,
      region,
      0,
      output_start(stage, direction, lead).floor_mod(region),
    )
}

pub spec fn is_smallest_region(stage: Stage, direction: Direction, lead: Int, region: Int) -> Bool {
  works_in(stage, direction, lead, region)
    and every smaller in 0..region { not works_in(stage, direction, lead, smaller) }
}

pub spec fn window_end(window: Window, position: Int, length: Int) -> Int {
  min(position * window.stride - window.before + window.size, length)
}

// Just past the last byte in the bottom right step's window.
pub spec fn end_of_reads(stage: Stage) -> Int {
  (window_end(stage.down, stage.output.height - 1, stage.input.height) - 1) * stage.input.row
    + window_end(stage.across, stage.output.width - 1, stage.input.width) * stage.input.pixel
}

pub spec fn reach_of(stage: Stage, direction: Direction) -> Int {
  if direction is :forward { end_of_reads(stage) } else { size_of(stage.input) }
}

// The region that a stage is said to need, with its output this far from its input.
pub spec fn needs_of(stage: Stage, direction: Direction, gap: Int) -> Int {
  max(max(size_of(stage.input), size_of(stage.output)), gap + reach_of(stage, direction))
}

// No direction, with its smallest safe lead, comes before this pass. They're ranked by the memory
// that they need before any extra bytes, then by their leads, and then forward comes first.
pub spec fn is_best_direction(stage: Stage, pass: Pass) -> Bool {
  needs = needs_of(stage, pass.direction, pass.lead.bytes)
  every other: Pass {
    if is_smallest_safe(stage, other.direction, other.lead.bytes)
        and works_in(stage, other.direction, other.lead.bytes, other.needs) {
      (needs, pass.lead.bytes, pass.direction is :backward)
        <= (other.needs, other.lead.bytes, other.direction is :backward)
    }
  }
}

// In any smaller region, the stage is unsafe at its smallest lead, whichever way it may go.
pub spec fn needs_at_least(link: Link, region: Int) -> Bool {
  every other: Pass {
    if (link.direction is none or link.direction == other.direction)
        and is_smallest_safe(link.stage, other.direction, other.lead.bytes)
        and other.needs < region {
      not works_in(link.stage, other.direction, other.lead.bytes, other.needs)
    }
  }
}

// Where a buffer's byte is in a circular region.
pub spec fn address_of(region: Int, offset: Int, byte: Int) -> Int {
  opaque

  claim if region > 0 { 0 <= result < region }

  if region > 0 { (offset + byte).floor_mod(region) } else { 0 }
}

// Every row starts at a multiple of `align`.
pub spec fn is_aligned(image: Image, region: Int, offset: Int) -> Bool {
  every y in 0..image.height { address_of(region, offset, y * image.row) % image.align == 0 }
}

pub spec fn is_pixel_whole(image: Image, region: Int, offset: Int, x: Int, y: Int) -> Bool {
  address_of(region, offset, y * image.row + x * image.pixel) + image.pixel <= region
}

// Every pixel or row that has to stay whole ends before the region does, or with it.
pub spec fn is_uncut(image: Image, region: Int, offset: Int) -> Bool {
  match image.whole {
    :byte => true
    :pixel => every y in 0..image.height {
      every x in 0..image.width { is_pixel_whole(image, region, offset, x, y) }
    }
    :row => every y in 0..image.height {
      address_of(region, offset, y * image.row) + image.row <= region
    }
  }
}

pub spec fn suits_layout(image: Image, region: Int, offset: Int) -> Bool {
  is_aligned(image, region, offset) and is_uncut(image, region, offset)
}

pub spec fn has_default_layouts(chain: Chain) -> Bool {
  every link in chain.links {
    link.stage.input.align == 1
      and link.stage.input.whole is :byte
      and link.stage.output.align == 1
      and link.stage.output.whole is :byte
  }
}

// They're powers of two, so this is the same as being a multiple of the largest.
pub spec fn fits_every_align(chain: Chain, region: Int) -> Bool {
  every link in chain.links {
    region % link.stage.input.align == 0 and region % link.stage.output.align == 0
  }
}

// The figure for separate input and output is the least that fits every `align`, and in which no
// stage's output has to overlap its input.
pub spec fn is_separate_figure(chain: Chain, figure: Int) -> Bool {
  fits_every_align(chain, figure)
    and every link in chain.links { size_apart(link.stage) <= figure }
    and every smaller in 0..figure {
      if fits_every_align(chain, smaller) {
        any link in chain.links { size_apart(link.stage) > smaller }
      }
    }
}

// Where a stage's output starts, if it's this many bytes further than its lead.
pub spec fn output_offset(stage: Stage, pass: Pass, extra: Int, region: Int, input_at: Int) -> Int {
  address_of(region, input_at, output_start(stage, pass.direction, pass.lead.bytes + extra))
}

pub spec fn is_fewest_extra(stage: Stage, pass: Pass, region: Int, input_at: Int) -> Bool {
  suits_layout(stage.output, region, output_offset(stage, pass, pass.extra, region, input_at))
    and every fewer in 0..pass.extra {
      not suits_layout(stage.output, region, output_offset(stage, pass, fewer, region, input_at))
    }
}

// The plan has the directions and leads of `passes`, and puts each output at its lead plus the
// fewest extra bytes that suit it. This doesn't say that the region is large enough.
pub spec fn is_placed_in_order(chain: Chain, passes: [Pass], plan: Plan) -> Bool {
  passes.size == chain.links.size
    and plan.passes.size == chain.links.size
    and plan.offsets.size == chain.links.size + 1
    and fits_every_align(chain, plan.region)
    and plan.offsets[0] == 0
    and every i, pass in plan.passes {
      pass.direction == passes[i].direction
        and pass.lead.bytes == passes[i].lead.bytes
        and is_fewest_extra(chain.links[i].stage, pass, plan.region, plan.offsets[i])
        and plan.offsets[i + 1]
          == output_offset(chain.links[i].stage, pass, pass.extra, plan.region, plan.offsets[i])
        and pass.needs
          == needs_of(chain.links[i].stage, pass.direction, pass.lead.bytes + pass.extra)
    }
}

pub spec fn is_roomy(plan: Plan) -> Bool {
  every pass in plan.passes { pass.needs <= plan.region }
}

// Each stage has its smallest safe lead, and goes this way unless the user fixed its direction.
pub spec fn goes_one_way(chain: Chain, passes: [Pass], open: Direction) -> Bool {
  passes.size == chain.links.size and every i, link in chain.links {
    passes[i].direction == (link.direction else open)
      and is_smallest_safe(link.stage, passes[i].direction, passes[i].lead.bytes)
  }
}

// With every open stage going this way, the outputs can't be placed in order in a smaller region.
pub spec fn is_unbeaten(chain: Chain, region: Int, open: Direction) -> Bool {
  every other: Plan {
    if goes_one_way(chain, other.passes, open)
        and is_placed_in_order(chain, other.passes, other)
        and is_roomy(other) {
      region <= other.region
    }
  }
}

// The first output ends at the region's end, the second starts at 0, and so on.
pub spec fn alternates(chain: Chain, plan: Plan) -> Bool {
  plan.offsets.size == chain.links.size + 1 and every i, link in chain.links {
    plan.offsets[i + 1] == if i % 2 == 0 { plan.region - size_of(link.stage.output) } else { 0 }
  }
}

// Where a buffer starts, once the result's offset is taken from its own.
pub spec fn turned_offset(plan: Plan, buffer: Int) -> Int {
  if not (0 <= buffer < plan.offsets.size) { return 0 }
  address_of(plan.region, plan.offsets[buffer], -plan.offsets[plan.offsets.size - 1])
}

// Every buffer would still suit its layout if the plan were turned.
pub spec fn is_turnable(chain: Chain, plan: Plan) -> Bool {
  every buffer in 0..=chain.links.size {
    suits_layout(image_in(chain, buffer), plan.region, turned_offset(plan, buffer))
  }
}

// Every stage is safe at the plan's offsets.
pub spec fn is_safe_plan(chain: Chain, plan: Plan) -> Bool {
  plan.passes.size == chain.links.size
    and plan.offsets.size == chain.links.size + 1
    and every i, link in chain.links {
      is_safe_in_region(
        link.stage,
        plan.passes[i].direction,
        plan.region,
        plan.offsets[i],
        plan.offsets[i + 1],
      )
    }
}

// The plan is safe, and its region has a size that the planner could give. Turning relies on that.
pub spec fn is_valid_plan(chain: Chain, plan: Plan) -> Bool {
  is_safe_plan(chain, plan) and fits_every_align(chain, plan.region) and plan.region <= max_region
}

pub spec fn suits_every_layout(chain: Chain, plan: Plan) -> Bool {
  plan.offsets.size == chain.links.size + 1 and every buffer, offset in plan.offsets {
    suits_layout(image_in(chain, buffer), plan.region, offset)
  }
}

// The result can be taken as one plain block of memory, from address 0.
pub spec fn has_result_at_zero(chain: Chain, plan: Plan) -> Bool {
  last = chain.links.size
  last < plan.offsets.size
    and plan.offsets[last] == 0
    and every byte in 0..size_of(image_in(chain, last)) {
      address_of(plan.region, plan.offsets[last], byte) == byte
    }
}

// The step that writes a byte of this image.
pub spec fn writer_of(image: Image, byte: Int) -> Step {
  opaque

  claim 0 <= result.x < image.width and 0 <= result.y < image.height
  claim if 0 <= byte < size_of(image) { writes(image, result, byte) }

  if not (0 <= byte < size_of(image)) { return Step { x: 0, y: 0 } }
  Step { x: min(byte % image.row / image.pixel, image.width - 1), y: byte / image.row }
}

// A step writes its own bytes in the order of their addresses, whichever way the stage runs.
pub spec fn is_written_before(image: Image, direction: Direction, first: Int, second: Int) -> Bool {
  runs_before(direction, writer_of(image, first), writer_of(image, second))
    or (writer_of(image, first) == writer_of(image, second) and first < second)
}

// Whether a byte outlasts the writing of its own buffer, which may come around the circle onto it.
pub spec fn survives(
  image: Image,
  direction: Direction,
  region: Int,
  offset: Int,
  byte: Int,
) -> Bool {
  every later in 0..size_of(image) {
    if is_written_before(image, direction, byte, later) {
      address_of(region, offset, later) != address_of(region, offset, byte)
    }
  }
}

// Whether some step of the stage reads this byte of its input.
pub spec fn is_needed(stage: Stage, byte: Int) -> Bool {
  any step: Step { is_step(stage, step) and reads(stage, step, byte) }
}

// No write lands on a byte that a later step reads, whether or not the buffers fit in the region.
pub spec fn has_no_clash(
  stage: Stage,
  direction: Direction,
  region: Int,
  input_at: Int,
  output_at: Int,
) -> Bool {
  every access: Access {
    if is_hazard(stage, direction, access) {
      address_of(region, output_at, access.written) != address_of(region, input_at, access.read)
    }
  }
}

// The chain's input is written forward, and any other buffer in its stage's direction.
pub spec fn direction_writing(plan: Plan, buffer: Int) -> Direction {
  if 0 < buffer <= plan.passes.size { plan.passes[buffer - 1].direction } else { :forward }
}

// Each byte that stage i needs is there when it begins, and is still there when it's read.
pub spec fn keeps_input(stage: Stage, plan: Plan, i: Int) -> Bool {
  0 <= i < plan.passes.size
    and i + 1 < plan.offsets.size
    and every byte in 0..size_of(stage.input) {
      if is_needed(stage, byte) {
        survives(stage.input, direction_writing(plan, i), plan.region, plan.offsets[i], byte)
      }
    }
    and has_no_clash(
      stage,
      plan.passes[i].direction,
      plan.region,
      plan.offsets[i],
      plan.offsets[i + 1],
    )
}

// No stage loses a byte that it needs, and every byte of the chain's result is there at the end.
pub spec fn loses_nothing(chain: Chain, plan: Plan) -> Bool {
  last = chain.links.size
  output = chain.links[last - 1].stage.output
  last < plan.offsets.size
    and every i, link in chain.links { keeps_input(link.stage, plan, i) }
    and every byte in 0..size_of(output) {
      survives(output, direction_writing(plan, last), plan.region, plan.offsets[last], byte)
    }
}
