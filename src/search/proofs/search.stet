// Why the search finds the smallest region.
part of search

// Every size in the set is a possible one, and they're within a factor of two.
spec fn is_searchable_set(chain: Chain, passes: [Pass], sizes: Sizes) -> Bool {
  is_possible_size(chain, passes, sizes.first)
    and fits_every_align(chain, sizes.step)
    and last_of(sizes) <= 2 * sizes.first
}

// Placing the outputs in order, in one of the sizes, gives this plan.
spec fn is_placed_among(chain: Chain, passes: [Pass], sizes: Sizes, plan: Plan) -> Bool {
  is_placed_in_order(chain, passes, plan) and is_among(sizes, plan.region)
}

pub spec fn works_at(chain: Chain, passes: [Pass], region: Int) -> Bool {
  every other: Plan {
    if is_placed_in_order(chain, passes, other) and other.region == region { is_roomy(other) }
  }
}

pub spec fn fails_below(chain: Chain, passes: [Pass], region: Int) -> Bool {
  every other: Plan {
    if is_placed_in_order(chain, passes, other) and other.region < region { not is_roomy(other) }
  }
}

// Every size below the limit that works is in one of the sets.
spec fn are_pending(chain: Chain, passes: [Pass], pending: [Sizes], limit: Int) -> Bool {
  every other: Plan {
    if is_placed_in_order(chain, passes, other) and is_roomy(other) and other.region < limit {
      any sizes in pending { is_among(sizes, other.region) }
    }
  }
}

proof fn separate_is_near(chain: Chain, passes: [Pass], least: Int, most: Int) {
  require are_tight(chain, passes),
    is_possible_size(chain, passes, least),
    is_separate_figure(chain, most)
  claim most <= 2 * least

  prove fits_every_align(chain, 2 * least)
  prove every i, link in chain.links { size_apart(link.stage) <= 2 * passes[i].needs }
}

proof fn first_set_covers(
  chain: Chain,
  passes: [Pass],
  needs: Size,
  align: Align,
  most: Int,
  pending: [Sizes],
) {
  require are_tight(chain, passes), any pass in passes { pass.needs == needs }
  require every size: Int { fits_every_align(chain, size) == (size % align == 0) }
  require pending.size == 1,
    pending[0].first == needs.round_up(align),
    pending[0].step == align,
    last_of(pending[0]) == most
  claim are_pending(chain, passes, pending, most + 1)
}

proof fn parts_are_searchable(chain: Chain, passes: [Pass], sizes: Sizes, parts: [Sizes]) {
  require is_searchable_set(chain, passes, sizes), is_shared_out(sizes, parts)
  claim every part in parts { is_searchable_set(chain, passes, part) }
}

// In each of the sizes, this buffer has a cut that's within the bounds.
spec fn is_cut_of(chain: Chain, passes: [Pass], sizes: Sizes, buffer: Int, cut: Bounds) -> Bool {
  0 <= buffer <= chain.links.size and every other: Plan {
    if is_placed_among(chain, passes, sizes, other) {
      has_cut(sizes, cut, other.region, other.offsets[buffer])
    }
  }
}

proof fn input_is_cut_at_0(chain: Chain, passes: [Pass], sizes: Sizes) {
  claim is_cut_of(chain, passes, sizes, 0, Bounds { low: 0, high: 0, slope: 0 })
}

proof fn plans_follow_bounds(
  chain: Chain,
  passes: [Pass],
  sizes: Sizes,
  i: Int,
  cut: Bounds,
  at_lead: Bounds,
  move: Move,
) {
  require 0 <= i < chain.links.size, passes.size == chain.links.size
  require is_cut_of(chain, passes, sizes, i, cut)
  require at_lead.slope == cut.slope,
    at_lead.high - at_lead.low == cut.high - cut.low,
    at_lead.low
      == cut.low - output_start(chain.links[i].stage, passes[i].direction, passes[i].lead.bytes)
  require bounds_moves(chain.links[i].stage.output, passes[i].direction, sizes, at_lead, move)

  claim is_cut_of(chain, passes, sizes, i + 1, move.cut)
  claim every other: Plan {
    if is_placed_among(chain, passes, sizes, other) {
      is_in_bounds(move.extra, other.region - sizes.first, other.passes[i].extra)
    }
  }

  stage = chain.links[i].stage
  prove every other: Plan {
    if is_placed_among(chain, passes, sizes, other) {
      is_in_bounds(move.extra, other.region - sizes.first, other.passes[i].extra)
        and has_cut(sizes, move.cut, other.region, other.offsets[i + 1])
    }
  } by {
    (size, pass, input_at) = (other.region, other.passes[i], other.offsets[i])
    low = cut.low + cut.slope * (size - sizes.first)
    cut_is_at_offset(low, size, input_at)
    shifted_cut(size, cut_from(low, size, input_at), cut.low - at_lead.low)
    any_cut_will_do(sizes, at_lead, size, cut_from(low, size, input_at) - (cut.low - at_lead.low))
    fewest_extra_is_fewest(stage, pass, size, input_at)
  }
}
