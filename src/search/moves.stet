// Works out how far an output has to move in a whole set of the region's sizes at once.
//
// As the region grows, its end passes through an output's blocks, and there may be millions of
// small ones. So this gives bounds, which needn't say which block it's in.
import ../chain { Direction, Image, Span, max_region }
import ../layout {
  Run, block_of_run, can_hold, is_block, is_edge, is_fewest, is_run, largest_block, moved_by,
  nearest_edge_is_fewest, offset_for, run_holding,
}
import ../proofs/numbers { adding_a_multiple, remainder_is, remainder_of_sum }
import ../rules { address_of }
import ./guesses { Blur, blur_of, split_to_undo_blur }
import ./sizes { Bounds, Sizes, is_among, is_in_bounds, last_of }

part proofs/moves

// How an output moves, in every size of a set. `cut` is a byte of it that lands at address 0 once
// it has moved, give or take whole laps of the circle.
pub data Move { extra: Bounds, cut: Bounds, blur: Blur? }

// A byte that passes through fewer blocks than this is bounded by their outer edges, and loses its
// slope. Either way is sound, so this only affects speed. It was chosen by timing slow chains.
const few_blocks = 16

// The next three limit how far from 0 a cut can be, in laps of a set's first size, which is why
// nothing here overflows. A move starts from a byte in the region, which is at most two laps long,
// and ends at the edge of a block, which is at most one more.
pub const max_laps_after_move = 3

// The next stage's lead then shifts the cut, by no more than the size of one of its buffers.
const max_laps_before_move = max_laps_after_move + 1

// Going forward, the byte that counts is the one before the cut, which may be in the lap before.
const max_laps_taken_off = max_laps_before_move + 1

// Returns bounds on what `extra_bytes` does, given a cut of the image before it moves. They're
// exact for a single size.
pub fn bounded_move(image: Image, direction: Direction, sizes: Sizes, cut: Bounds) -> Move {
  proved require can_hold_all(sizes, image), is_small(sizes, cut, max_laps_before_move)
  claim bounds_moves(image, direction, sizes, cut, result)
  claim if image.align == 1 and image.whole is :byte { result.extra.low <= 0 }

  // The byte's bounds start in the first lap and are at most a lap apart, so the low one is at most
  // a lap below 0, and its block's edge at most two. The extra bytes are the gap between those.
  claim -2 * sizes.first <= result.cut.low <= result.cut.high <= max_laps_after_move * sizes.first
  spec most_extra = (max_laps_after_move + 1) * sizes.first
  claim -most_extra <= result.extra.low <= result.extra.high <= most_extra

  // Each lap that's taken off changes the slope by 1.
  claim max(result.cut.slope.abs(), result.extra.slope.abs()) <= sizes.first + max_laps_taken_off
  claim if sizes.count == 1 and cut.low == cut.high {
    result.extra.low == result.extra.high
      and result.cut.low == result.cut.high
      and result.cut.slope == 0
  }

  // As in `extra_bytes`. Each lap of the circle that's taken off is longer in a larger region.
  beside_cut = if direction is :forward { cut.plus(-1) } else { cut }
  laps = beside_cut.high.floor_div(sizes.first)
  prove -max_laps_taken_off <= laps <= max_laps_before_move
  byte = Bounds { ..beside_cut.plus(-laps * sizes.first), slope: cut.slope - laps }

  (edge, blur) = bounded_edge(image, direction, sizes, byte)
  extra = if direction is :forward { edge.minus(byte).plus(-1) } else { byte.minus(edge) }
  move = Move { extra, cut: edge, blur }
  proof edges_bound_moves(image, direction, sizes, cut, laps, byte, move)
  move
}

// Returns bounds on the edge of the byte's block: its end going forward, and its start going
// backward.
fn bounded_edge(image: Image, direction: Direction, sizes: Sizes, byte: Bounds) -> (Bounds, Blur?) {
  proved require can_hold_all(sizes, image), starts_in_first_lap(sizes, byte)
  claim bounds_edges(image, direction, sizes, byte, result.0)
  claim if largest_block(image) == 1 {
    if direction is :forward { result.0.low <= byte.high + 1 } else { result.0.high >= byte.low }
  }

  claim -2 * sizes.first <= result.0.low <= result.0.high <= max_laps_after_move * sizes.first
  claim result.0.slope == 0 or result.0.slope == byte.slope
  claim if sizes.count == 1 and byte.low == byte.high {
    result.0.low == result.0.high and result.0.slope == 0
  }

  proof near_edges_hold(image, direction, sizes, byte)

  // In some sizes the byte may be in another lap of the circle, and so in any block.
  (least, most) = (byte.least(sizes), byte.most(sizes))
  if least < 0 or byte.high + byte.change(sizes) >= sizes.first + sizes.span() {
    return (near(image, direction, byte), blur_of(largest_block(image), sizes, byte, :halves))
  }

  // If it stays in one block, that block's edge doesn't move.
  run = run_holding(image, least)
  first = run.block_holding(least)
  proof block_of_run(image, run, first.start)
  if most < first.end {
    proof fixed_edges_hold(image, direction, sizes, byte, first, first)
    return (edges_of(direction, first, first, 0), none)
  }

  // Within a run, sizes that are `period` steps apart put it at the same place in a block.
  is_in_run = most < run.start + (run.end - run.start).round_down(run.block_size)
  period = run.block_size / run.block_size.gcd(byte.slope * sizes.step)
  if is_in_run and period == 1 {
    // So the edge keeps pace with the byte.
    (low, high) = (run.block_holding(byte.low), run.block_holding(byte.high))
    proof sliding_edges_hold(image, direction, sizes, byte, run, low, high)
    return (edges_of(direction, low, high, byte.slope), none)
  }

  // Otherwise the bounds have to become looser, in one way or the other.
  largest = largest_block(image)
  blocks = byte.change(sizes).abs() / largest
  edge = if blocks < few_blocks {
    last_run = run_holding(image, most)
    last = last_run.block_holding(most)
    proof block_of_run(image, last_run, last.start)
    proof fixed_edges_hold(image, direction, sizes, byte, first, last)
    edges_of(direction, first, last, 0)
  } else {
    near(image, direction, byte)
  }

  split = split_to_undo_blur(image, sizes, byte, is_in_run, period, blocks)
  (edge, blur_of(largest, sizes, byte, split))
}

// Wherever a byte is, its block's edge is near it.
fn near(image: Image, direction: Direction, byte: Bounds) -> Bounds {
  largest = largest_block(image)
  match direction {
    :forward => Bounds { ..byte, low: byte.low + 1, high: byte.high + largest }
    :backward => Bounds { ..byte, low: byte.low - (largest - 1) }
  }
}

fn edges_of(direction: Direction, low: Span, high: Span, slope: Int) -> Bounds {
  match direction {
    :forward => Bounds { low: low.end, high: high.end, slope }
    :backward => Bounds { low: low.start, high: high.start, slope }
  }
}
