// Finds the smallest region in which a chain's outputs can be placed in order.
//
// Only a stage's own input and output are alive while it runs, so the hungriest stage sets the
// least size. But `align` and `whole` can move an output further than its lead, by an amount that
// depends on where the region ends. A size can then fail though a smaller one works, so a binary
// search won't do, and one large block can rule out millions of sizes. So the search judges a whole
// set of evenly spaced sizes at once (sizes.stet), with three ideas.
//
// A buffer's *cut* is the byte of it that lands at address 0, counting on past its ends. It says
// where the region's end falls in the buffer, and so how far the buffer has to move to bring that
// to the edge of a block (layout.stet). The input's cut is 0, and each output's follows from the
// one before. `judge` carries bounds on the cut down the chain, which hold in every size of the
// set, and moves.stet turns them into bounds on each stage's extra bytes. Those may show that some
// stage is short of room in every size, or that no stage is in any.
//
// As the region grows, a cut may pass from one block into another. Bounds that cover all the sizes
// then have to be looser, by about a block, which is a *blur*. Later stages inherit it, and it can
// leave the set in doubt.
//
// A set in doubt is *split*, and its parts are judged, smallest first. A good split undoes the
// blur: it divides the sizes where the cut enters another block, or takes every nth size, so that
// the cut is always at the same place in its block. But the bounds are exact for a single size, so
// any split leads to the right answer in the end. Choosing one is only a matter of speed, and is
// left to guesses.stet.
//
// For example, say that 1000 sizes put a stage's cut in two of its output's rows, which have to
// stay whole. The cut is then known only to within a row, and so is the next stage's move. Once the
// sizes are split at the edge between those rows, each part has an exact cut again.
import ../chain { Align, Chain, max_region }
import ../passes { Pass, are_tight, output_shift, reach }
import ../placing { fewest_extra_is_fewest }
import ../plan { Plan }
import ../proofs/numbers { rounds_to_least }
import ../region { is_possible_size, largest_align }
import ../rules {
  fits_every_align, has_default_layouts, is_placed_in_order, is_roomy, is_separate_figure,
  output_start, size_apart,
}
import ./guesses { Guess }
import ./moves {
  Move, any_cut_will_do, bounded_move, bounds_moves, cut_from, cut_is_at_offset, has_cut, is_small,
  max_laps_after_move, shifted_cut,
}
import ./sizes {
  Bounds, Sizes, Split, is_among, is_in_bounds, is_shared_out, last_of, stays_in_range, work_left,
}

part proofs/search

// Returns the smallest size, up to `most`, in which the outputs can be placed in order.
pub fn smallest_region(chain: Chain, passes: [Pass], most: Size) -> Size? {
  proved require are_tight(chain, passes), most <= max_region, is_separate_figure(chain, most)
  claim if result is some(region) {
    region <= most and is_possible_size(chain, passes, region) and works_at(chain, passes, region)
  }

  claim if has_default_layouts(chain) and every pass in passes { pass.needs <= most } {
    any pass in passes { result == pass.needs }
  }

  claim fails_below(chain, passes, result else most + 1)

  align = largest_align(chain)
  hungriest = passes.max_by(pass => pass.needs) else panic("a chain has at least one stage")
  least = hungriest.needs.round_up(align)
  proof rounds_to_least(hungriest.needs, align)
  proof separate_is_near(chain, passes, least, most)
  prove every i, pass in passes { pass.needs <= size_apart(chain.links[i].stage) <= most }
  prove 0 < least <= most and (most - least) % align == 0
  var pending: List<Sizes> = [
    Sizes { first: least, step: align, count: (most - least) / align + 1 },
  ]
  var smallest: Size? = none
  proof first_set_covers(chain, passes, hungriest.needs, align, most, pending)
  while pending.pop() is some(next) {
    invariant if smallest is some(region) {
      region <= most and is_possible_size(chain, passes, region) and works_at(chain, passes, region)
    }

    invariant every sizes in pending { is_searchable_set(chain, passes, sizes) }
    invariant are_pending(chain, passes, pending, smallest else most + 1)
    invariant if has_default_layouts(chain) and smallest != least {
      any sizes in pending { is_among(sizes, least) }
    }

    decreases pending.sum(sizes => work_left(sizes))

    sizes = next.below(smallest else most + 1) else continue
    match judge(chain, passes, sizes) {
      :all_fail => {}
      :all_work => smallest = sizes.first
      :unsure(how) => {
        parts = sizes.split(how)
        proof parts_are_searchable(chain, passes, sizes, parts)
        pending.append(parts)
      }
    }
  }

  smallest
}

// Whether the outputs can be placed in order, in the sizes of a set. The first two are sure. The
// third says nothing, and only suggests a split.
type Verdict = all_work | all_fail | unsure(Split)

fn judge(chain: Chain, passes: [Pass], sizes: Sizes) -> Verdict {
  proved require are_tight(chain, passes), is_searchable_set(chain, passes, sizes)
  claim every other: Plan {
    if is_placed_among(chain, passes, sizes, other) {
      (if result is :all_work { is_roomy(other) })
        and (if result is :all_fail { not is_roomy(other) })
    }
  }

  claim if result is :unsure(_) { sizes.count > 1 }
  claim if has_default_layouts(chain) { result is not :all_fail }

  proof input_is_cut_at_0(chain, passes, sizes)

  var cut = Bounds { low: 0, high: 0, slope: 0 }, is_in_doubt = false, guess = Guess.new()
  for i, link in chain.links {
    invariant is_cut_of(chain, passes, sizes, i, cut), is_small(sizes, cut, max_laps_after_move)
    invariant if sizes.count == 1 { cut.low == cut.high and not is_in_doubt }
    invariant every other: Plan {
      if not is_in_doubt and is_placed_among(chain, passes, sizes, other) {
        every j in 0..i { other.passes[j].needs <= other.region }
      }
    }

    (stage, pass) = (link.stage, passes[i])
    at_lead = cut.plus(-output_shift(stage, pass))
    move = bounded_move(stage.output, pass.direction, sizes, at_lead)
    proof plans_follow_bounds(chain, passes, sizes, i, cut, at_lead, move)

    // The stage is short of room by as much as its extra bytes exceed what the region has spare.
    spare = sizes.first - pass.lead.bytes - reach(stage, pass.direction)
    shortfall = move.extra.minus(Bounds { low: spare, high: spare, slope: 1 })
    prove every other: Plan {
      if is_placed_among(chain, passes, sizes, other) {
        (if shortfall.least(sizes) > 0 { other.passes[i].needs > other.region })
          and (if shortfall.most(sizes) <= 0 { other.passes[i].needs <= other.region })
      }
    } by {
      stays_in_range(
        shortfall,
        sizes,
        other.region,
        other.passes[i].extra - spare - (other.region - sizes.first),
      )
    }

    if shortfall.most(sizes) > 0 {
      if shortfall.least(sizes) > 0 { return :all_fail }

      // A later stage may still be sure to fail, so this goes on.
      is_in_doubt = true
    }

    guess.follow(sizes, move, shortfall)
    cut = move.cut

    // Bounds that go all the way around the circle say nothing about the stages that are left.
    if max(cut.width(), cut.slope.abs()) > sizes.first { return :unsure(guess.split()) }
  }

  if is_in_doubt { :unsure(guess.split()) } else { :all_work }
}
