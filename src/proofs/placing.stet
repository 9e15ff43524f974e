// Why the search finds the smallest region, and why either way of placing the outputs is safe.
part of plan

// Every size in the set is a possible one, and they're within a factor of two.
spec fn is_searchable_set(chain: Chain, passes: [Pass], sizes: Sizes) -> Bool {
  is_possible_size(chain, passes, sizes.first)
    and fits_every_align(chain, sizes.step)
    and last_of(sizes) <= 2 * sizes.first
}

// Placing the outputs in order, in one of the sizes, gives this plan.
spec fn is_placed_among(chain: Chain, passes: [Pass], sizes: Sizes, plan: Plan) -> Bool {
  is_placed_in_order(chain, passes, plan) and is_among(sizes, plan.region)
}

spec fn works_at(chain: Chain, passes: [Pass], region: Int) -> Bool {
  every other: Plan {
    if is_placed_in_order(chain, passes, other) and other.region == region { is_roomy(other) }
  }
}

spec fn fails_below(chain: Chain, passes: [Pass], region: Int) -> Bool {
  every other: Plan {
    if is_placed_in_order(chain, passes, other) and other.region < region { not is_roomy(other) }
  }
}

// Every size below the limit that works is in one of the sets.
spec fn are_pending(chain: Chain, passes: [Pass], pending: [Sizes], limit: Int) -> Bool {
  every other: Plan {
    if is_placed_in_order(chain, passes, other) and is_roomy(other) and other.region < limit {
      any sizes in pending { is_among(sizes, other.region) }
    }
  }
}

proof fn separate_is_near(chain: Chain, passes: [Pass], least: Int, most: Int) {
  require are_tight(chain, passes),
    is_possible_size(chain, passes, least),
    is_separate_figure(chain, most)
  claim most <= 2 * least

  prove fits_every_align(chain, 2 * least)
  prove every i, link in chain.links { size_apart(link.stage) <= 2 * passes[i].needs }
}

proof fn first_set_covers(
  chain: Chain,
  passes: [Pass],
  needs: Size,
  align: Align,
  most: Int,
  pending: [Sizes],
) {
  require are_tight(chain, passes), any pass in passes { pass.needs == needs }
  require every size: Int { fits_every_align(chain, size) == (size % align == 0) }
  require pending.size == 1,
    pending[0].first == needs.round_up(align),
    pending[0].step == align,
    last_of(pending[0]) == most
  claim are_pending(chain, passes, pending, most + 1)
}

proof fn parts_are_searchable(chain: Chain, passes: [Pass], sizes: Sizes, parts: [Sizes]) {
  require is_searchable_set(chain, passes, sizes), is_shared_out(sizes, parts)
  claim every part in parts { is_searchable_set(chain, passes, part) }
}

proof fn moves_add_up(stage: Stage, pass: Pass, region: Int, input_at: Int, extra: Int) {
  require region > 0
  claim output_offset(stage, pass, extra, region, input_at)
    == moved_by(pass.direction, region, output_offset(stage, pass, 0, region, input_at), extra)

  remainder_of_sum(
    input_at + output_start(stage, pass.direction, pass.lead.bytes),
    if pass.direction is :forward { -extra } else { extra },
    region,
  )
}

// The fewest bytes from where the lead puts the output are the stage's fewest extra bytes.
proof fn one_fewest_extra(stage: Stage, pass: Pass, region: Int, input_at: Int, extra: Int) {
  spec at_lead = output_offset(stage, pass, 0, region, input_at)

  require region > 0, is_fewest(stage.output, pass.direction, region, at_lead, extra)

  claim is_fewest_extra(stage, pass, region, input_at) == (pass.extra == extra)
  claim output_offset(stage, pass, extra, region, input_at)
    == moved_by(pass.direction, region, at_lead, extra)

  moves_add_up(stage, pass, region, input_at, extra)
}

// In each of the sizes, this buffer has a cut that's within the bounds.
spec fn is_cut_of(chain: Chain, passes: [Pass], sizes: Sizes, buffer: Int, cut: Bounds) -> Bool {
  0 <= buffer <= chain.links.size and every other: Plan {
    if is_placed_among(chain, passes, sizes, other) {
      has_cut(sizes, cut, other.region, other.offsets[buffer])
    }
  }
}

proof fn input_is_cut_at_0(chain: Chain, passes: [Pass], sizes: Sizes) {
  claim is_cut_of(chain, passes, sizes, 0, Bounds { low: 0, high: 0, slope: 0 })
}

proof fn plans_follow_bounds(
  chain: Chain,
  passes: [Pass],
  sizes: Sizes,
  i: Int,
  cut: Bounds,
  at_lead: Bounds,
  move: Move,
) {
  require 0 <= i < chain.links.size, passes.size == chain.links.size
  require is_cut_of(chain, passes, sizes, i, cut)
  require at_lead.slope == cut.slope,
    at_lead.high - at_lead.low == cut.high - cut.low,
    at_lead.low
      == cut.low - output_start(chain.links[i].stage, passes[i].direction, passes[i].lead.bytes)
  require bounds_moves(chain.links[i].stage.output, passes[i].direction, sizes, at_lead, move)

  claim is_cut_of(chain, passes, sizes, i + 1, move.cut)
  claim every other: Plan {
    if is_placed_among(chain, passes, sizes, other) {
      is_in_bounds(move.extra, other.region - sizes.first, other.passes[i].extra)
    }
  }

  stage = chain.links[i].stage
  prove every other: Plan {
    if is_placed_among(chain, passes, sizes, other) {
      is_in_bounds(move.extra, other.region - sizes.first, other.passes[i].extra)
        and has_cut(sizes, move.cut, other.region, other.offsets[i + 1])
    }
  } by {
    (size, pass, input_at) = (other.region, other.passes[i], other.offsets[i])
    low = cut.low + cut.slope * (size - sizes.first)
    cut_is_at_offset(low, size, input_at)
    shifted_cut(size, cut_from(low, size, input_at), cut.low - at_lead.low)
    any_cut_will_do(sizes, at_lead, size, cut_from(low, size, input_at) - (cut.low - at_lead.low))
    fewest_extra_is_fewest(stage, pass, size, input_at)
  }
}

proof fn fewest_extra_is_fewest(stage: Stage, pass: Pass, region: Int, input_at: Int) {
  spec at_lead = output_offset(stage, pass, 0, region, input_at)

  require region > 0, is_fewest_extra(stage, pass, region, input_at)

  claim is_fewest(stage.output, pass.direction, region, at_lead, pass.extra)
  claim output_offset(stage, pass, pass.extra, region, input_at)
    == moved_by(pass.direction, region, at_lead, pass.extra)

  moves_add_up(stage, pass, region, input_at, pass.extra)
}

// With its buffers at opposite ends of a region that holds both, a stage needs no more than that.
proof fn opposite_ends_fit(
  stage: Stage,
  pass: Pass,
  region: Int,
  input_at: Int,
  output_at: Int,
  extra: Int,
) {
  spec at_lead = output_offset(stage, pass, 0, region, input_at)
  spec (input_bytes, output_bytes) = (size_of(stage.input), size_of(stage.output))

  require pass.lead.bytes <= output_bytes,
    reach_of(stage, pass.direction) <= input_bytes,
    size_apart(stage) <= region
  require (input_at == 0 and output_at == region - output_bytes)
    or (input_at == region - input_bytes and output_at == 0)
  require extra
    == (if pass.direction is :forward {
      at_lead - output_at
    } else {
      output_at - at_lead
    }).floor_mod(region)

  claim needs_of(stage, pass.direction, pass.lead.bytes + extra) <= region
  claim output_offset(stage, pass, extra, region, input_at) == output_at

  unreduced = input_at + output_start(stage, pass.direction, pass.lead.bytes)
  gap = if (pass.direction is :forward) == (input_at == 0) {
    output_bytes
  } else {
    region - input_bytes
  }

  prove -region < unreduced < 2 * region
  prove at_lead
    == if unreduced < 0 {
      unreduced + region
    } else if unreduced >= region {
      unreduced - region
    } else {
      unreduced
    }

  prove extra == gap - pass.lead.bytes
}

// `moved` is `pass` with some extra bytes, which put its output at a suitable offset.
spec fn is_moved(
  stage: Stage,
  pass: Pass,
  moved: Pass,
  region: Int,
  input_at: Int,
  output_at: Int,
) -> Bool {
  moved.direction == pass.direction
    and moved.lead == pass.lead
    and moved.needs == needs_of(stage, moved.direction, moved.lead.bytes + moved.extra)
    and output_at == output_offset(stage, moved, moved.extra, region, input_at)
    and suits_layout(stage.output, region, output_at)
}

// What both ways of placing the outputs have in common.
spec fn is_laid_out(chain: Chain, passes: [Pass], plan: Plan) -> Bool {
  passes.size == chain.links.size
    and plan.passes.size == chain.links.size
    and plan.offsets.size == chain.links.size + 1
    and plan.offsets[0] == 0
    and every offset in plan.offsets { offset < plan.region }
    and every i, link in chain.links {
      is_moved(
        link.stage,
        passes[i],
        plan.passes[i],
        plan.region,
        plan.offsets[i],
        plan.offsets[i + 1],
      )
    }
}

proof fn laid_out_plan_is_safe(chain: Chain, passes: [Pass], plan: Plan) {
  require are_tight(chain, passes),
    is_laid_out(chain, passes, plan),
    is_roomy(plan),
    fits_every_align(chain, plan.region)
  claim is_safe_plan(chain, plan) and suits_every_layout(chain, plan)

  prove every i, link in chain.links {
    is_safe_in_region(
      link.stage,
      plan.passes[i].direction,
      plan.region,
      plan.offsets[i],
      plan.offsets[i + 1],
    )
  } by {
    moved_pass_is_sound(link.stage, passes[i], plan.passes[i])
    any_offset_is_safe(
      link.stage,
      plan.passes[i],
      plan.region,
      plan.offsets[i],
      plan.offsets[i + 1],
    )
  }

  either_end_suits(chain.links[0].stage.input, plan.region)
}
