// Why either way of placing the outputs is safe, and why placing them in order moves them least.
part of placing

proof fn moves_add_up(stage: Stage, pass: Pass, region: Int, input_at: Int, extra: Int) {
  require region > 0
  claim output_offset(stage, pass, extra, region, input_at)
    == moved_by(pass.direction, region, output_offset(stage, pass, 0, region, input_at), extra)

  remainder_of_sum(
    input_at + output_start(stage, pass.direction, pass.lead.bytes),
    if pass.direction is :forward { -extra } else { extra },
    region,
  )
}

// The fewest bytes from where the lead puts the output are the stage's fewest extra bytes.
proof fn one_fewest_extra(stage: Stage, pass: Pass, region: Int, input_at: Int, extra: Int) {
  spec at_lead = output_offset(stage, pass, 0, region, input_at)

  require region > 0, is_fewest(stage.output, pass.direction, region, at_lead, extra)

  claim is_fewest_extra(stage, pass, region, input_at) == (pass.extra == extra)
  claim output_offset(stage, pass, extra, region, input_at)
    == moved_by(pass.direction, region, at_lead, extra)

  moves_add_up(stage, pass, region, input_at, extra)
}

pub proof fn fewest_extra_is_fewest(stage: Stage, pass: Pass, region: Int, input_at: Int) {
  spec at_lead = output_offset(stage, pass, 0, region, input_at)

  require region > 0, is_fewest_extra(stage, pass, region, input_at)

  claim is_fewest(stage.output, pass.direction, region, at_lead, pass.extra)
  claim output_offset(stage, pass, pass.extra, region, input_at)
    == moved_by(pass.direction, region, at_lead, pass.extra)

  moves_add_up(stage, pass, region, input_at, pass.extra)
}

// With its buffers at opposite ends of a region that holds both, a stage needs no more than that.
proof fn opposite_ends_fit(
  stage: Stage,
  pass: Pass,
  region: Int,
  input_at: Int,
  output_at: Int,
  extra: Int,
) {
  spec at_lead = output_offset(stage, pass, 0, region, input_at)
  spec (input_bytes, output_bytes) = (size_of(stage.input), size_of(stage.output))

  require pass.lead.bytes <= output_bytes,
    reach_of(stage, pass.direction) <= input_bytes,
    size_apart(stage) <= region
  require (input_at == 0 and output_at == region - output_bytes)
    or (input_at == region - input_bytes and output_at == 0)
  require extra
    == (if pass.direction is :forward {
      at_lead - output_at
    } else {
      output_at - at_lead
    }).floor_mod(region)

  claim needs_of(stage, pass.direction, pass.lead.bytes + extra) <= region
  claim output_offset(stage, pass, extra, region, input_at) == output_at

  unreduced = input_at + output_start(stage, pass.direction, pass.lead.bytes)
  gap = if (pass.direction is :forward) == (input_at == 0) {
    output_bytes
  } else {
    region - input_bytes
  }

  prove -region < unreduced < 2 * region
  prove at_lead
    == if unreduced < 0 {
      unreduced + region
    } else if unreduced >= region {
      unreduced - region
    } else {
      unreduced
    }

  prove extra == gap - pass.lead.bytes
}

// `moved` is `pass` with some extra bytes, which put its output at a suitable offset.
spec fn is_moved(
  stage: Stage,
  pass: Pass,
  moved: Pass,
  region: Int,
  input_at: Int,
  output_at: Int,
) -> Bool {
  moved.direction == pass.direction
    and moved.lead == pass.lead
    and moved.needs == needs_of(stage, moved.direction, moved.lead.bytes + moved.extra)
    and output_at == output_offset(stage, moved, moved.extra, region, input_at)
    and suits_layout(stage.output, region, output_at)
}

// What both ways of placing the outputs have in common.
pub spec fn is_laid_out(chain: Chain, passes: [Pass], plan: Plan) -> Bool {
  passes.size == chain.links.size
    and plan.passes.size == chain.links.size
    and plan.offsets.size == chain.links.size + 1
    and plan.offsets[0] == 0
    and every offset in plan.offsets { offset < plan.region }
    and every i, link in chain.links {
      is_moved(
        link.stage,
        passes[i],
        plan.passes[i],
        plan.region,
        plan.offsets[i],
        plan.offsets[i + 1],
      )
    }
}

pub proof fn laid_out_plan_is_safe(chain: Chain, passes: [Pass], plan: Plan) {
  require are_tight(chain, passes),
    is_laid_out(chain, passes, plan),
    is_roomy(plan),
    fits_every_align(chain, plan.region)
  claim is_safe_plan(chain, plan) and suits_every_layout(chain, plan)

  prove every i, link in chain.links {
    is_safe_in_region(
      link.stage,
      plan.passes[i].direction,
      plan.region,
      plan.offsets[i],
      plan.offsets[i + 1],
    )
  } by {
    moved_pass_is_sound(link.stage, passes[i], plan.passes[i])
    any_offset_is_safe(
      link.stage,
      plan.passes[i],
      plan.region,
      plan.offsets[i],
      plan.offsets[i + 1],
    )
  }

  either_end_suits(chain.links[0].stage.input, plan.region)
}
