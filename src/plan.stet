// Plans one candidate, which fits a chain's buffers into one circular region.
//
// That takes three steps. passes.stet gives each stage a direction and a lead, search/search.stet
// finds the region's size, and placing.stet gives each buffer its offset.
import ./chain { Chain }
import ./passes { Candidate, Pass, are_tight, choose_passes }
import ./placing { laid_out_plan_is_safe, place }
import ./region { separate_bytes }
import ./rules {
  alternates, fits_every_align, goes_one_way, has_default_layouts, is_best_direction,
  is_placed_in_order, is_roomy, is_safe_plan, is_smallest_region, is_smallest_safe, is_unbeaten,
  keeps_input, loses_nothing, needs_at_least, needs_of, output_offset, shows_its_cause,
  suits_every_layout, suits_layout,
}
import ./search/search { smallest_region }

part proofs/plan

// Stage i runs as `passes[i]`. It reads the buffer at `offsets[i]`, and writes the one at
// `offsets[i + 1]`. A buffer's byte n is at (offset + n) % region.
pub data Plan { region: Size, passes: List<Pass>, offsets: List<Size> } where region > 0

// Whether the plan has a pass for each of the chain's stages, and an offset for each of its
// buffers.
pub fn Plan.is_shaped_for(self, chain: Chain) -> Bool {
  @passes.size == chain.links.size and @offsets.size == chain.links.size + 1
}

// Plans one candidate. It's `choose_plan` that decides which of them is printed.
pub fn plan_candidate(chain: Chain, candidate: Candidate) -> Plan {
  // No write lands on a byte that a later step still has to read. So no needed byte is lost in any
  // way, which is what the check looks for.
  claim is_safe_plan(chain, result)
  claim loses_nothing(chain, result)

  // The input is at offset 0, and every buffer starts within the region.
  claim result.offsets[0] == 0
  claim every offset in result.offsets { offset < result.region }

  // Each lead is the smallest safe one for its direction, and comes with the access that forces it.
  claim every i, pass in result.passes {
    is_smallest_safe(chain.links[i].stage, pass.direction, pass.lead.bytes)
      and shows_its_cause(chain.links[i].stage, pass.direction, pass.lead)
  }

  // Every row is aligned, and the region's end cuts nothing that has to stay whole.
  claim suits_every_layout(chain, result)

  // A stage's needs count its extra bytes. Without those, it needs all of the rest and no more.
  claim every i, pass in result.passes {
    pass.needs == needs_of(chain.links[i].stage, pass.direction, pass.lead.bytes + pass.extra)
  }

  claim every i, pass in result.passes {
    is_smallest_region(
      chain.links[i].stage,
      pass.direction,
      pass.lead.bytes,
      needs_of(chain.links[i].stage, pass.direction, pass.lead.bytes),
    )
  }

  claim every pass in result.passes { pass.needs <= result.region }

  // The offsets use just those leads and extra bytes.
  claim every i, pass in result.passes {
    result.offsets[i + 1]
      == output_offset(chain.links[i].stage, pass, pass.extra, result.region, result.offsets[i])
  }

  // The region is the smallest in which the outputs can be placed in order. If there's none up to
  // the figure for separate input and output, it's that figure, and the buffers alternate.
  spec separate = separate_bytes(chain)
  claim fits_every_align(chain, result.region) and result.region <= separate
  claim is_placed_in_order(chain, result.passes, result)
    or (result.region == separate and alternates(chain, result))
  claim every other: Plan {
    if is_placed_in_order(chain, result.passes, other)
        and is_roomy(other)
        and other.region <= separate {
      is_placed_in_order(chain, result.passes, result) and result.region <= other.region
    }
  }

  // A direction that the user fixed is kept.
  claim every i, link in chain.links {
    link.direction is none or link.direction == result.passes[i].direction
  }

  // One that was left open is as the candidate says.
  claim every i, link in chain.links {
    if link.direction is none and candidate is :stage_by_stage {
      is_best_direction(link.stage, result.passes[i])
    }
  }

  claim if candidate is :one_way(way) {
    goes_one_way(chain, result.passes, way) and is_unbeaten(chain, result.region, way)
  }

  // Without `align` and `whole`, nothing is moved, and the region is the most that any stage needs.
  claim if has_default_layouts(chain) {
    every pass in result.passes { pass.extra == 0 }
      and any pass in result.passes { pass.needs == result.region }
  }

  // If each stage went its better way, no other directions would then fit in a smaller one.
  claim if has_default_layouts(chain) and candidate is :stage_by_stage {
    any link in chain.links { needs_at_least(link, result.region) }
  }

  // Every chain gets a plan. In particular, no number overflows.
  claim never panics
  claim terminates

  passes = choose_passes(chain, candidate)
  most = separate_bytes(chain)
  plan = match smallest_region(chain, passes, most) {
    some(region) => place(chain, passes, region, :in_order)
    none => place(chain, passes, most, :alternating)
  }

  proof laid_out_plan_is_safe(chain, passes, plan)
  proof safe_plan_loses_nothing(chain, plan)
  proof default_layouts_move_nothing(chain, passes, plan)
  proof only_leads_count(chain, plan.passes, passes)
  proof one_way_has_one_set_of_leads(chain, passes, candidate)
  plan
}
