// Chooses each stage's direction, and works out the memory that it needs by itself at its lead.
import ./chain { Chain, Direction, Link, Stage, Step }
import ./lead { Access, Lead, reads_its_pixels, smallest_lead }
import ./rules {
  clashing_lead, end_of_reads, is_best_direction, is_hazard, is_needed, is_safe_in_region,
  is_smallest_region, is_smallest_safe, is_step, needs_at_least, needs_of, output_start, reach_of,
  reads, shows_its_cause, size_of, window_end, works_in, writes,
}

part proofs/passes

// How one stage runs, and the size of the region that it needs. Its output is `extra` bytes further
// from its input than the lead alone would put it.
pub data Pass { direction: Direction, lead: Lead, extra: Size = 0, needs: Size }

// How a plan settles the directions that the user left open. With `stage_by_stage`, each stage goes
// the way that's best for it alone.
pub type Candidate = stage_by_stage | one_way(Direction)

// Returns each stage's pass, before any extra bytes.
pub fn choose_passes(chain: Chain, candidate: Candidate) -> List<Pass> {
  chain.links.map(link => choose_pass(link, candidate))
}

fn choose_pass(link: Link, candidate: Candidate) -> Pass {
  claim is_tight(link.stage, result)
  claim match candidate {
    :one_way(way) => result.direction == (link.direction else way)
    :stage_by_stage => needs_at_least(link, result.needs) and match link.direction {
      some(fixed) => result.direction == fixed
      none => is_best_direction(link.stage, result)
    }
  }

  if link.direction is some(fixed) { return pass_going(link.stage, fixed) }
  if candidate is :one_way(way) { return pass_going(link.stage, way) }

  // Less memory wins, then the smaller lead, and then forward.
  forward = pass_going(link.stage, :forward)
  backward = pass_going(link.stage, :backward)
  is_better = (backward.needs, backward.lead.bytes) < (forward.needs, forward.lead.bytes)
  if is_better { backward } else { forward }
}

// Each buffer has to fit. So does the lead, in the part of the circle that the stage never reads,
// or the first writes would come around onto the last reads.
fn pass_going(stage: Stage, direction: Direction) -> Pass {
  claim result.direction == direction and is_tight(stage, result)

  lead = smallest_lead(stage, direction)
  largest_buffer = max(stage.input.bytes(), stage.output.bytes())
  pass = Pass { direction, lead, needs: max(largest_buffer, lead.bytes + reach(stage, direction)) }
  proof needs_are_exact(stage, pass)
  pass
}

// Returns how deep into its input a stage ever reads, from the edge at which it begins. A stride or
// slack can leave the input's last bytes unread, but the first byte is always in a window.
pub fn reach(stage: Stage, direction: Direction) -> Int {
  claim result == reach_of(stage, direction) and result <= size_of(stage.input)
  claim every access: Access {
    if is_hazard(stage, direction, access) { -clashing_lead(stage, direction, access) < result }
  }

  input = stage.input
  prove every access: Access {
    if is_hazard(stage, direction, access) {
      0 <= access.written < size_of(stage.output) and 0 <= access.read < end_of_reads(stage)
    }
  } by {
    read_is_inside(stage, access)
  }

  if direction is :backward { return input.bytes() }

  columns = stage.across.covers(stage.output.width - 1, input.width)
  rows = stage.down.covers(stage.output.height - 1, input.height)
  (rows.end - 1) * input.row + columns.end * input.pixel
}

// Returns the distance from the input's first byte to the output's.
pub fn output_shift(stage: Stage, pass: Pass) -> Int {
  gap = pass.lead.bytes + pass.extra
  match pass.direction {
    :forward => -gap
    :backward => stage.input.bytes() + gap - stage.output.bytes()
  }
}
