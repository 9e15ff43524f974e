// Chooses each stage's direction, and places a chain's buffers in one circular region.
//
// Only a stage's own input and output are alive while it runs, and a circle looks the same from
// every offset. So the stages don't constrain each other, and the hungriest one sets the size.
import ./chain { Chain, Direction, Link, Stage }
import ./lead { Lead, smallest_lead }

// How one stage runs, and the size of the region that it would need by itself.
pub data Pass { direction: Direction, lead: Lead, needs: Size }

// Stage i runs as `passes[i]`. It reads the buffer at `offsets[i]`, and writes the one at
// `offsets[i + 1]`. A buffer's byte n is at (offset + n) % region.
pub data Plan { region: Size, passes: List<Pass>, offsets: List<Size> } where region > 0

pub fn make_plan(chain: Chain) -> Plan {
  passes = chain.links.map(link => choose_pass(link))
  var region = 1
  for pass in passes { region = max(region, pass.needs) }

  var offsets: List<Size> = [0]
  for i, link in chain.links {
    offsets.push((offsets[i] + output_shift(link.stage, passes[i])).floor_mod(region))
  }

  Plan { region, passes, offsets }
}

// Returns the memory that the chain would need if no stage's output overlapped its input.
pub fn separate_bytes(chain: Chain) -> Size {
  var most = 0
  for link in chain.links {
    most = max(most, link.stage.input.bytes() + link.stage.output.bytes())
  }

  most
}

// An open direction goes to the one that needs less memory, then to the one with the smaller lead,
// and then to forward.
fn choose_pass(link: Link) -> Pass {
  if link.direction is some(fixed) { return pass_going(link.stage, fixed) }

  forward = pass_going(link.stage, :forward)
  backward = pass_going(link.stage, :backward)
  is_better = (backward.needs, backward.lead.bytes) < (forward.needs, forward.lead.bytes)
  if is_better { backward } else { forward }
}

// Each buffer has to fit. So does the lead, in the part of the circle that the stage never reads,
// or the first writes would come around onto the last reads.
fn pass_going(stage: Stage, direction: Direction) -> Pass {
  lead = smallest_lead(stage, direction)
  largest_buffer = max(stage.input.bytes(), stage.output.bytes())
  Pass { direction, lead, needs: max(largest_buffer, lead.bytes + reach(stage, direction)) }
}

// Returns how deep into its input a stage ever reads, from the edge at which it begins. A stride or
// slack can leave the input's last bytes unread, but the first byte is always in a window.
fn reach(stage: Stage, direction: Direction) -> Int {
  input = stage.input
  if direction is :backward { return input.bytes() }

  columns = stage.across.covers(stage.output.width - 1, input.width)
  rows = stage.down.covers(stage.output.height - 1, input.height)
  (rows.end - 1) * input.row + columns.end * input.pixel
}

// Returns the distance from the input's first byte to the output's.
fn output_shift(stage: Stage, pass: Pass) -> Int {
  match pass.direction {
    :forward => -pass.lead.bytes
    :backward => stage.input.bytes() + pass.lead.bytes - stage.output.bytes()
  }
}
