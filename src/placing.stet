// Gives each of a chain's buffers its offset, in a region whose size is known.
import ./chain { Chain, Stage, max_region }
import ./layout { either_end_suits, extra_bytes, is_fewest, moved_by }
import ./passes { Pass, any_offset_is_safe, are_tight, moved_pass_is_sound, output_shift, reach }
import ./plan { Plan }
import ./proofs/numbers { remainder_of_sum }
import ./region { is_possible_size }
import ./rules {
  alternates, fits_every_align, is_fewest_extra, is_placed_in_order, is_roomy, is_safe_in_region,
  is_safe_plan, needs_of, output_offset, output_start, reach_of, size_apart, size_of,
  suits_every_layout, suits_layout,
}

part proofs/placing

// Alternating buffers go to opposite ends of the region, so that none overlaps the next.
pub type Placing = in_order | alternating

pub fn place(chain: Chain, passes: [Pass], region: Size, placing: Placing) -> Plan {
  proved require are_tight(chain, passes),
    is_possible_size(chain, passes, region),
    region <= max_region
  proved require placing is :in_order
    or every link in chain.links { size_apart(link.stage) <= region }
  claim result.region == region and is_laid_out(chain, passes, result)
  claim if placing is :in_order { is_placed_in_order(chain, passes, result) }
  claim if placing is :alternating { alternates(chain, result) and is_roomy(result) }

  var placed = List<Pass>(), offsets: List<Size> = [0]
  for i, link in chain.links {
    invariant placed.size == i,
      offsets.size == i + 1,
      offsets[0] == 0,
      every offset in offsets { offset < region }

    invariant if placing is :in_order {
      every j in 0..i {
        is_fewest_extra(chain.links[j].stage, placed[j], region, offsets[j])
      }
    }

    invariant if placing is :alternating {
      every j in 0..i {
        placed[j].needs <= region
          and offsets[j + 1]
            == if j % 2 == 0 { region - size_of(chain.links[j].stage.output) } else { 0 }
      }
    }

    (stage, pass) = (link.stage, passes[i])
    at_lead = offset_after(stage, pass, region, offsets[i])
    extra = match placing {
      :in_order => extra_bytes(stage.output, pass.direction, region, at_lead)
      :alternating => {
        target = if i % 2 == 0 { region - stage.output.bytes() } else { 0 }
        away = if pass.direction is :forward { at_lead - target } else { target - at_lead }
        proof opposite_ends_fit(stage, pass, region, offsets[i], target, away.floor_mod(region))
        proof either_end_suits(stage.output, region)
        away.floor_mod(region)
      }
    }

    moved = with_extra(stage, pass, extra)
    output_at = offset_after(stage, moved, region, offsets[i])
    prove if placing is :in_order { is_fewest_extra(stage, moved, region, offsets[i]) } by {
      one_fewest_extra(stage, moved, region, offsets[i], extra)
    }

    prove is_moved(stage, pass, moved, region, offsets[i], output_at)
    placed.push(moved)
    offsets.push(output_at)
  }

  Plan { region, passes: placed, offsets }
}

fn with_extra(stage: Stage, pass: Pass, extra: Size) -> Pass {
  needs = max(pass.needs, pass.lead.bytes + extra + reach(stage, pass.direction))
  Pass { ..pass, extra, needs }
}

// Returns the offset of a stage's output, given that of its input.
fn offset_after(stage: Stage, pass: Pass, region: Size, input_at: Size) -> Size {
  (input_at + output_shift(stage, pass)).floor_mod(region)
}
