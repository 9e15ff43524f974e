// Chooses each stage's direction, and places a chain's buffers in one circular region.
//
// Only a stage's own input and output are alive while it runs, and a circle looks the same from
// every offset. So the stages don't constrain each other, and the hungriest one sets the size.
import ./chain { Chain, Direction, Image, Link, Stage, Step, Window }
import ./lead { Access, Lead, reads_its_pixels, smallest_lead }
import ./rules {
  address_of, clashing_lead, direction_writing, has_no_clash, is_best_direction, is_hazard,
  is_in_window, is_safe_in_region, is_smallest_region, is_smallest_safe, is_step, keeps_input,
  loses_nothing, needs_at_least, output_start, reads, runs_before, shows_its_cause, size_apart,
  size_of, survives, works_in, writes,
}

part proofs/plan

// How one stage runs, and the size of the region that it would need by itself.
pub data Pass { direction: Direction, lead: Lead, needs: Size }

// Stage i runs as `passes[i]`. It reads the buffer at `offsets[i]`, and writes the one at
// `offsets[i + 1]`. A buffer's byte n is at (offset + n) % region.
pub data Plan { region: Size, passes: List<Pass>, offsets: List<Size> } where region > 0

// Whether the plan has a pass for each of the chain's stages, and an offset for each of its
// buffers.
pub fn Plan.is_shaped_for(self, chain: Chain) -> Bool {
  @passes.size == chain.links.size and @offsets.size == chain.links.size + 1
}

pub fn make_plan(chain: Chain) -> Plan {
  claim result.passes.size == chain.links.size and result.offsets.size == chain.links.size + 1
  claim result.offsets[0] == 0
  claim every offset in result.offsets { offset < result.region }

  // No write lands on a byte that a later step still has to read.
  claim every i, link in chain.links {
    is_safe_in_region(
      link.stage,
      result.passes[i].direction,
      result.region,
      result.offsets[i],
      result.offsets[i + 1],
    )
  }

  // So no needed byte is lost in any way, which is what the check looks for.
  claim loses_nothing(chain, result)

  // Each lead is the smallest safe one for its direction, and comes with the access that forces it.
  claim every i, pass in result.passes {
    is_smallest_safe(chain.links[i].stage, pass.direction, pass.lead.bytes)
      and shows_its_cause(chain.links[i].stage, pass.direction, pass.lead)
  }

  // A stage needs all that it's said to and no more, and the region is the most that any needs.
  claim every i, pass in result.passes {
    is_smallest_region(chain.links[i].stage, pass.direction, pass.lead.bytes, pass.needs)
  }

  claim every pass in result.passes { pass.needs <= result.region }
  claim any pass in result.passes { pass.needs == result.region }

  // The offsets use just those leads.
  claim every i, pass in result.passes {
    result.offsets[i + 1]
      == (
        result.offsets[i] + output_start(chain.links[i].stage, pass.direction, pass.lead.bytes)
      ).floor_mod(result.region)
  }

  // The plan needs no more memory than one of the stages would with separate input and output, and
  // so no more than the figure that's printed for that.
  claim any link in chain.links { result.region <= size_apart(link.stage) }
  claim result.region <= separate_bytes(chain)

  // A direction that the user fixed is kept.
  claim every i, link in chain.links {
    link.direction is none or link.direction == result.passes[i].direction
  }

  // One that was left open is the better one.
  claim every i, link in chain.links {
    if link.direction is none { is_best_direction(link.stage, result.passes[i]) }
  }

  // So no other choice of the open directions would fit in a smaller region.
  claim any link in chain.links { needs_at_least(link, result.region) }

  // Every chain gets a plan. In particular, no number overflows.
  claim never panics
  claim terminates

  passes = chain.links.map(link => choose_pass(link))
  hungriest = passes.max_by(pass => pass.needs) else panic("a chain has at least one stage")
  region = hungriest.needs

  var offsets: List<Size> = [0]
  for i, link in chain.links {
    invariant offsets.size == i + 1, offsets[0] == 0, every offset in offsets { offset < region }
    invariant every j in 0..i {
      offsets[j + 1]
        == (
          offsets[j] + output_start(chain.links[j].stage, passes[j].direction, passes[j].lead.bytes)
        ).floor_mod(region)
    }

    offsets.push((offsets[i] + output_shift(link.stage, passes[i])).floor_mod(region))
  }

  prove every i, link in chain.links {
    is_safe_in_region(link.stage, passes[i].direction, region, offsets[i], offsets[i + 1])
  } by {
    any_offset_is_safe(link.stage, passes[i], region, offsets[i], offsets[i + 1])
  }

  plan = Plan { region, passes, offsets }
  proof safe_plan_loses_nothing(chain, plan)
  plan
}

// Returns the memory that the chain would need if no stage's output overlapped its input.
pub fn separate_bytes(chain: Chain) -> Size {
  claim every link in chain.links { size_apart(link.stage) <= result }
  claim any link in chain.links { size_apart(link.stage) == result }

  var most = 0
  for i, link in chain.links {
    invariant if i == 0 {
      most == 0
    } else {
      any j in 0..i { size_apart(chain.links[j].stage) == most }
    }

    most = max(most, link.stage.input.bytes() + link.stage.output.bytes())
  }

  most
}

// An open direction goes to the one that needs less memory, then to the one with the smaller lead,
// and then to forward.
fn choose_pass(link: Link) -> Pass {
  claim suits(link.stage, result)
  claim is_smallest_region(link.stage, result.direction, result.lead.bytes, result.needs)
  claim link.direction is none or link.direction == result.direction
  claim if link.direction is none { is_best_direction(link.stage, result) }
  claim needs_at_least(link, result.needs)

  if link.direction is some(fixed) { return pass_going(link.stage, fixed) }

  forward = pass_going(link.stage, :forward)
  backward = pass_going(link.stage, :backward)
  is_better = (backward.needs, backward.lead.bytes) < (forward.needs, forward.lead.bytes)
  if is_better { backward } else { forward }
}

// Each buffer has to fit. So does the lead, in the part of the circle that the stage never reads,
// or the first writes would come around onto the last reads.
fn pass_going(stage: Stage, direction: Direction) -> Pass {
  claim result.direction == direction and suits(stage, result)
  claim is_smallest_region(stage, direction, result.lead.bytes, result.needs)

  lead = smallest_lead(stage, direction)
  largest_buffer = max(stage.input.bytes(), stage.output.bytes())
  pass = Pass { direction, lead, needs: max(largest_buffer, lead.bytes + reach(stage, direction)) }
  proof needs_are_exact(stage, pass)
  pass
}

// Returns how deep into its input a stage ever reads, from the edge at which it begins. A stride or
// slack can leave the input's last bytes unread, but the first byte is always in a window.
fn reach(stage: Stage, direction: Direction) -> Int {
  claim result == reach_of(stage, direction) and result <= size_of(stage.input)
  claim every access: Access {
    if is_hazard(stage, direction, access) { -clashing_lead(stage, direction, access) < result }
  }

  input = stage.input
  prove every access: Access {
    if is_hazard(stage, direction, access) {
      0 <= access.written < size_of(stage.output) and 0 <= access.read < end_of_reads(stage)
    }
  } by {
    read_is_inside(stage, access)
  }

  if direction is :backward { return input.bytes() }

  columns = stage.across.covers(stage.output.width - 1, input.width)
  rows = stage.down.covers(stage.output.height - 1, input.height)
  (rows.end - 1) * input.row + columns.end * input.pixel
}

// Returns the distance from the input's first byte to the output's.
fn output_shift(stage: Stage, pass: Pass) -> Int {
  match pass.direction {
    :forward => -pass.lead.bytes
    :backward => stage.input.bytes() + pass.lead.bytes - stage.output.bytes()
  }
}
