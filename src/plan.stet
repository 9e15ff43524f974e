// Chooses each stage's direction, and places a chain's buffers in one circular region.
//
// Only a stage's own input and output are alive while it runs, so the hungriest stage sets the
// size. But `align` and `whole` can move an output further than its lead, by an amount that depends
// on where the region ends. So sizes are searched, from the least that the leads allow.
import ./chain { Align, Chain, Stage, max_region }
import ./layout {
  Blur, Move, any_cut_will_do, bounded_move, bounds_moves, cut_from, cut_is_at_offset,
  either_end_suits, extra_bytes, has_cut, is_fewest, is_small, moved_by, shifted_cut,
}
import ./passes {
  Candidate, Pass, any_offset_is_safe, are_tight, choose_passes, moved_pass_is_sound, output_shift,
  reach,
}
import ./proofs/numbers { remainder_of_sum, rounds_to_least }
import ./region { is_possible_size, largest_align, separate_bytes }
import ./rules {
  alternates, fits_every_align, goes_one_way, has_default_layouts, is_best_direction,
  is_fewest_extra, is_placed_in_order, is_roomy, is_safe_in_region, is_safe_plan,
  is_separate_figure, is_smallest_region, is_smallest_safe, is_unbeaten, keeps_input, loses_nothing,
  needs_at_least, needs_of, output_offset, output_start, reach_of, shows_its_cause, size_apart,
  size_of, suits_every_layout, suits_layout,
}
import ./sizes {
  Bounds, Sizes, Split, is_among, is_in_bounds, is_shared_out, last_of, stays_in_range, work_left,
}

part proofs/plan, proofs/placing

// Stage i runs as `passes[i]`. It reads the buffer at `offsets[i]`, and writes the one at
// `offsets[i + 1]`. A buffer's byte n is at (offset + n) % region.
pub data Plan { region: Size, passes: List<Pass>, offsets: List<Size> } where region > 0

// Whether the plan has a pass for each of the chain's stages, and an offset for each of its
// buffers.
pub fn Plan.is_shaped_for(self, chain: Chain) -> Bool {
  @passes.size == chain.links.size and @offsets.size == chain.links.size + 1
}

// Plans one candidate. It's `choose_plan` that decides which of them is printed.
pub fn plan_candidate(chain: Chain, candidate: Candidate) -> Plan {
  // No write lands on a byte that a later step still has to read. So no needed byte is lost in any
  // way, which is what the check looks for.
  claim is_safe_plan(chain, result)
  claim loses_nothing(chain, result)

  // The input is at offset 0, and every buffer starts within the region.
  claim result.offsets[0] == 0
  claim every offset in result.offsets { offset < result.region }

  // Each lead is the smallest safe one for its direction, and comes with the access that forces it.
  claim every i, pass in result.passes {
    is_smallest_safe(chain.links[i].stage, pass.direction, pass.lead.bytes)
      and shows_its_cause(chain.links[i].stage, pass.direction, pass.lead)
  }

  // Every row is aligned, and the region's end cuts nothing that has to stay whole.
  claim suits_every_layout(chain, result)

  // A stage's needs count its extra bytes. Without those, it needs all of the rest and no more.
  claim every i, pass in result.passes {
    pass.needs == needs_of(chain.links[i].stage, pass.direction, pass.lead.bytes + pass.extra)
  }

  claim every i, pass in result.passes {
    is_smallest_region(
      chain.links[i].stage,
      pass.direction,
      pass.lead.bytes,
      needs_of(chain.links[i].stage, pass.direction, pass.lead.bytes),
    )
  }

  claim every pass in result.passes { pass.needs <= result.region }

  // The offsets use just those leads and extra bytes.
  claim every i, pass in result.passes {
    result.offsets[i + 1]
      == output_offset(chain.links[i].stage, pass, pass.extra, result.region, result.offsets[i])
  }

  // The region is the smallest in which the outputs can be placed in order. If there's none up to
  // the figure for separate input and output, it's that figure, and the buffers alternate.
  spec separate = separate_bytes(chain)
  claim fits_every_align(chain, result.region) and result.region <= separate
  claim is_placed_in_order(chain, result.passes, result)
    or (result.region == separate and alternates(chain, result))
  claim every other: Plan {
    if is_placed_in_order(chain, result.passes, other)
        and is_roomy(other)
        and other.region <= separate {
      is_placed_in_order(chain, result.passes, result) and result.region <= other.region
    }
  }

  // A direction that the user fixed is kept.
  claim every i, link in chain.links {
    link.direction is none or link.direction == result.passes[i].direction
  }

  // One that was left open is as the candidate says.
  claim every i, link in chain.links {
    if link.direction is none and candidate is :stage_by_stage {
      is_best_direction(link.stage, result.passes[i])
    }
  }

  claim if candidate is :one_way(way) {
    goes_one_way(chain, result.passes, way) and is_unbeaten(chain, result.region, way)
  }

  // Without `align` and `whole`, nothing is moved, and the region is the most that any stage needs.
  claim if has_default_layouts(chain) {
    every pass in result.passes { pass.extra == 0 }
      and any pass in result.passes { pass.needs == result.region }
  }

  // If each stage went its better way, no other directions would then fit in a smaller one.
  claim if has_default_layouts(chain) and candidate is :stage_by_stage {
    any link in chain.links { needs_at_least(link, result.region) }
  }

  // Every chain gets a plan. In particular, no number overflows.
  claim never panics
  claim terminates

  passes = choose_passes(chain, candidate)
  most = separate_bytes(chain)
  plan = match smallest_region(chain, passes, most) {
    some(region) => place(chain, passes, region, :in_order)
    none => place(chain, passes, most, :alternating)
  }

  proof laid_out_plan_is_safe(chain, passes, plan)
  proof safe_plan_loses_nothing(chain, plan)
  proof default_layouts_move_nothing(chain, passes, plan)
  proof only_leads_count(chain, plan.passes, passes)
  proof one_way_has_one_set_of_leads(chain, passes, candidate)
  plan
}

// Returns the smallest size, up to `most`, in which the outputs can be placed in order. A size can
// fail though a smaller one works, so a binary search won't do. And a large block that has to stay
// whole can rule out millions of sizes, so they're judged in sets, and a set in doubt is split.
fn smallest_region(chain: Chain, passes: [Pass], most: Size) -> Size? {
  proved require are_tight(chain, passes), most <= max_region, is_separate_figure(chain, most)
  claim if result is some(region) {
    region <= most and is_possible_size(chain, passes, region) and works_at(chain, passes, region)
  }

  claim if has_default_layouts(chain) and every pass in passes { pass.needs <= most } {
    any pass in passes { result == pass.needs }
  }

  claim fails_below(chain, passes, result else most + 1)

  align = largest_align(chain)
  hungriest = passes.max_by(pass => pass.needs) else panic("a chain has at least one stage")
  least = hungriest.needs.round_up(align)
  proof rounds_to_least(hungriest.needs, align)
  proof separate_is_near(chain, passes, least, most)
  prove every i, pass in passes { pass.needs <= size_apart(chain.links[i].stage) <= most }
  prove 0 < least <= most and (most - least) % align == 0
  var pending: List<Sizes> = [
    Sizes { first: least, step: align, count: (most - least) / align + 1 },
  ]
  var smallest: Size? = none
  proof first_set_covers(chain, passes, hungriest.needs, align, most, pending)
  while pending.pop() is some(next) {
    invariant if smallest is some(region) {
      region <= most and is_possible_size(chain, passes, region) and works_at(chain, passes, region)
    }

    invariant every sizes in pending { is_searchable_set(chain, passes, sizes) }
    invariant are_pending(chain, passes, pending, smallest else most + 1)
    invariant if has_default_layouts(chain) and smallest != least {
      any sizes in pending { is_among(sizes, least) }
    }

    decreases pending.sum(sizes => work_left(sizes))

    sizes = next.below(smallest else most + 1) else continue
    match judge(chain, passes, sizes) {
      :all_fail => {}
      :all_work => smallest = sizes.first
      :unsure(how) => {
        parts = sizes.split(how)
        proof parts_are_searchable(chain, passes, sizes, parts)
        pending.append(parts)
      }
    }
  }

  smallest
}

// Whether the outputs can be placed in order, in the sizes of a set.
type Verdict = all_work | all_fail | unsure(Split)

fn judge(chain: Chain, passes: [Pass], sizes: Sizes) -> Verdict {
  proved require are_tight(chain, passes), is_searchable_set(chain, passes, sizes)
  claim every other: Plan {
    if is_placed_among(chain, passes, sizes, other) {
      (if result is :all_work { is_roomy(other) })
        and (if result is :all_fail { not is_roomy(other) })
    }
  }

  claim if result is :unsure(_) { sizes.count > 1 }
  claim if has_default_layouts(chain) { result is not :all_fail }

  proof input_is_cut_at_0(chain, passes, sizes)

  // `blur` is why `cut` isn't exact: the earliest reason, unless a later one is much larger.
  no_blur = Blur { bytes: 1, split: :halves }
  var cut = Bounds { low: 0, high: 0, slope: 0 }, blur = no_blur, verdict = Verdict.all_work
  for i, link in chain.links {
    invariant is_cut_of(chain, passes, sizes, i, cut), is_small(sizes, cut, 3)
    invariant if sizes.count == 1 { cut.low == cut.high and verdict is :all_work }
    invariant verdict is not :all_fail
    invariant every other: Plan {
      if verdict is :all_work and is_placed_among(chain, passes, sizes, other) {
        every j in 0..i { other.passes[j].needs <= other.region }
      }
    }

    (stage, pass) = (link.stage, passes[i])
    at_lead = cut.plus(-output_shift(stage, pass))
    move = bounded_move(stage.output, pass.direction, sizes, at_lead)
    proof plans_follow_bounds(chain, passes, sizes, i, cut, at_lead, move)
    if move.blur is some(added) and added.bytes >= 2 * blur.bytes { blur = added }

    spare = sizes.first - pass.lead.bytes - reach(stage, pass.direction)
    shortfall = move.extra.minus(Bounds { low: spare, high: spare, slope: 1 })
    (least, most) = (shortfall.least(sizes), shortfall.most(sizes))
    prove every other: Plan {
      if is_placed_among(chain, passes, sizes, other) {
        (if least > 0 { other.passes[i].needs > other.region })
          and (if most <= 0 { other.passes[i].needs <= other.region })
      }
    } by {
      stays_in_range(
        shortfall,
        sizes,
        other.region,
        other.passes[i].extra - spare - (other.region - sizes.first),
      )
    }

    if least > 0 { return :all_fail }

    // A later stage may still be sure to fail, so this goes on. Tighter bounds only help if the
    // shortfall stays near 0. Otherwise the sizes are split where it gets there.
    if verdict is :all_work and most > 0 {
      is_steady = shortfall.change(sizes).abs() <= shortfall.width()
      verdict =
        :unsure(if is_steady { blur.split } else { :after(shortfall.high / -shortfall.slope) })
    }

    cut = move.cut
    if cut.width() == 0 { blur = no_blur }

    // Bounds that go all the way around the circle say nothing about the stages that are left.
    if max(cut.width(), cut.slope.abs()) > sizes.first {
      return if verdict is :all_work { :unsure(blur.split) } else { verdict }
    }
  }

  verdict
}

// Alternating buffers go to opposite ends of the region, so that none overlaps the next.
type Placing = in_order | alternating

fn place(chain: Chain, passes: [Pass], region: Size, placing: Placing) -> Plan {
  proved require are_tight(chain, passes),
    is_possible_size(chain, passes, region),
    region <= max_region
  proved require placing is :in_order
    or every link in chain.links { size_apart(link.stage) <= region }
  claim result.region == region and is_laid_out(chain, passes, result)
  claim if placing is :in_order { is_placed_in_order(chain, passes, result) }
  claim if placing is :alternating { alternates(chain, result) and is_roomy(result) }

  var placed = List<Pass>(), offsets: List<Size> = [0]
  for i, link in chain.links {
    invariant placed.size == i,
      offsets.size == i + 1,
      offsets[0] == 0,
      every offset in offsets { offset < region }

    invariant if placing is :in_order {
      every j in 0..i {
        is_fewest_extra(chain.links[j].stage, placed[j], region, offsets[j])
      }
    }

    invariant if placing is :alternating {
      every j in 0..i {
        placed[j].needs <= region
          and offsets[j + 1]
            == if j % 2 == 0 { region - size_of(chain.links[j].stage.output) } else { 0 }
      }
    }

    (stage, pass) = (link.stage, passes[i])
    at_lead = offset_after(stage, pass, region, offsets[i])
    extra = match placing {
      :in_order => extra_bytes(stage.output, pass.direction, region, at_lead)
      :alternating => {
        target = if i % 2 == 0 { region - stage.output.bytes() } else { 0 }
        away = if pass.direction is :forward { at_lead - target } else { target - at_lead }
        proof opposite_ends_fit(stage, pass, region, offsets[i], target, away.floor_mod(region))
        proof either_end_suits(stage.output, region)
        away.floor_mod(region)
      }
    }

    moved = with_extra(stage, pass, extra)
    output_at = offset_after(stage, moved, region, offsets[i])
    prove if placing is :in_order { is_fewest_extra(stage, moved, region, offsets[i]) } by {
      one_fewest_extra(stage, moved, region, offsets[i], extra)
    }

    prove is_moved(stage, pass, moved, region, offsets[i], output_at)
    placed.push(moved)
    offsets.push(output_at)
  }

  Plan { region, passes: placed, offsets }
}

fn with_extra(stage: Stage, pass: Pass, extra: Size) -> Pass {
  needs = max(pass.needs, pass.lead.bytes + extra + reach(stage, pass.direction))
  Pass { ..pass, extra, needs }
}

// Returns the offset of a stage's output, given that of its input.
fn offset_after(stage: Stage, pass: Pass, region: Size, input_at: Size) -> Size {
  (input_at + output_shift(stage, pass)).floor_mod(region)
}
