// Why a move's bounds hold in every size of the set.
part of moves

// The image could be in each of the sizes. They're within a factor of two, so nothing overflows.
pub spec fn can_hold_all(sizes: Sizes, image: Image) -> Bool {
  can_hold(sizes.first, image)
    and sizes.step % image.align == 0
    and last_of(sizes) <= 2 * sizes.first
}

// The bounds are within so many laps of the circle, and no more than one lap apart.
pub spec fn is_small(sizes: Sizes, cut: Bounds, laps: Int) -> Bool {
  cut.high.abs() <= laps * sizes.first
    and 0 <= cut.high - cut.low <= sizes.first
    and cut.slope.abs() <= sizes.first
}

pub spec fn starts_in_first_lap(sizes: Sizes, byte: Bounds) -> Bool {
  0 <= byte.high < sizes.first
    and 0 <= byte.high - byte.low <= sizes.first
    and byte.slope.abs() <= sizes.first + max_laps_taken_off
}

spec fn least_of(sizes: Sizes, byte: Bounds) -> Int {
  byte.low + min(byte.slope * (last_of(sizes) - sizes.first), 0)
}

spec fn most_of(sizes: Sizes, byte: Bounds) -> Int {
  byte.high + max(byte.slope * (last_of(sizes) - sizes.first), 0)
}

pub spec fn stays_in_lap(sizes: Sizes, byte: Bounds) -> Bool {
  least_of(sizes, byte) >= 0
    and byte.high < sizes.first
    and byte.high + byte.slope * (last_of(sizes) - sizes.first) < last_of(sizes)
}

// The first byte from `low` on that lands at address 0.
pub spec fn cut_from(low: Int, size: Int, offset: Int) -> Int {
  low + address_of(size, -offset, -low)
}

// In this size, an image at this offset has a cut that's within the bounds.
pub spec fn has_cut(sizes: Sizes, cut: Bounds, size: Int, offset: Int) -> Bool {
  growth = size - sizes.first
  0 <= offset < size
    and is_in_bounds(cut, growth, cut_from(cut.low + cut.slope * growth, size, offset))
}

pub proof fn cut_is_at_offset(low: Int, size: Int, offset: Int) {
  require 0 <= offset < size
  claim offset_for(size, cut_from(low, size, offset)) == offset
}

pub proof fn any_cut_will_do(sizes: Sizes, cut: Bounds, size: Int, byte: Int) {
  require size > 0, is_in_bounds(cut, size - sizes.first, byte)
  claim has_cut(sizes, cut, size, offset_for(size, byte))
}

// An image at `offset`, in a region of this size, that moves by `extra`.
pub spec data Moving { size: Int, offset: Int, extra: Int }

pub spec fn bounds_moves(
  image: Image,
  direction: Direction,
  sizes: Sizes,
  cut: Bounds,
  move: Move,
) -> Bool {
  every moving: Moving {
    if is_among(sizes, moving.size)
        and has_cut(sizes, cut, moving.size, moving.offset)
        and is_fewest(image, direction, moving.size, moving.offset, moving.extra) {
      is_in_bounds(move.extra, moving.size - sizes.first, moving.extra)
        and has_cut(
          sizes,
          move.cut,
          moving.size,
          moved_by(direction, moving.size, moving.offset, moving.extra),
        )
    }
  }
}

// The same, as the byte beside the region's end, and the edge that it moves to.
spec data Landing { size: Int, byte: Int, edge: Int }

spec fn lands(image: Image, direction: Direction, landing: Landing) -> Bool {
  cut = if direction is :forward { landing.byte + 1 } else { landing.byte }
  extra = if direction is :forward { landing.edge - cut } else { cut - landing.edge }
  is_fewest(image, direction, landing.size, offset_for(landing.size, cut), extra)
}

spec fn may_land(
  image: Image,
  direction: Direction,
  sizes: Sizes,
  byte: Bounds,
  landing: Landing,
) -> Bool {
  is_among(sizes, landing.size)
    and is_in_bounds(byte, landing.size - sizes.first, landing.byte)
    and lands(image, direction, landing)
}

spec fn bounds_edges(
  image: Image,
  direction: Direction,
  sizes: Sizes,
  byte: Bounds,
  edge: Bounds,
) -> Bool {
  every landing: Landing {
    if may_land(image, direction, sizes, byte, landing) {
      is_in_bounds(edge, landing.size - sizes.first, landing.edge)
    }
  }
}

proof fn lands_at_next_edge(image: Image, direction: Direction, landing: Landing) {
  spec (byte, edge) = (landing.byte, landing.edge)

  require can_hold(landing.size, image), 0 <= byte < landing.size <= max_region
  require lands(image, direction, landing)

  claim is_edge(image, edge)
  claim if direction is :forward {
    byte < edge <= byte + largest_block(image)
      and every cut in byte + 1..edge { not is_edge(image, cut) }
  } else {
    byte - largest_block(image) < edge <= byte
      and every cut in edge + 1..=byte { not is_edge(image, cut) }
  }

  run = run_holding(image, byte)
  block = run.block_holding(byte)
  block_of_run(image, run, block.start)
  offset = offset_for(landing.size, if direction is :forward { byte + 1 } else { byte })
  nearest_edge_is_fewest(image, direction, landing.size, offset, byte, block.start, block.end)
}

proof fn near_edges_hold(image: Image, direction: Direction, sizes: Sizes, byte: Bounds) {
  require can_hold_all(sizes, image), starts_in_first_lap(sizes, byte)
  claim bounds_edges(image, direction, sizes, byte, near(image, direction, byte))

  prove every landing: Landing {
    if may_land(image, direction, sizes, byte, landing) {
      is_in_bounds(near(image, direction, byte), landing.size - sizes.first, landing.edge)
    }
  } by {
    laps = landing.byte.floor_div(landing.size)
    shift = laps * landing.size
    cut = if direction is :forward { landing.byte + 1 } else { landing.byte }
    same_offset(landing.size, cut, cut - shift, laps)
    lands_at_next_edge(image, direction, Landing {
      ..landing,
      byte: landing.byte - shift,
      edge: landing.edge - shift,
    })
  }
}

proof fn stays_between(sizes: Sizes, byte: Bounds, size: Int, at: Int) {
  require stays_in_lap(sizes, byte),
    sizes.first <= size <= last_of(sizes),
    is_in_bounds(byte, size - sizes.first, at)
  claim least_of(sizes, byte) <= at <= most_of(sizes, byte) and at < size
}

proof fn fixed_edges_hold(
  image: Image,
  direction: Direction,
  sizes: Sizes,
  byte: Bounds,
  first: Span,
  last: Span,
) {
  require can_hold_all(sizes, image), stays_in_lap(sizes, byte)
  require is_block(image, first.start, first.end), is_block(image, last.start, last.end)
  require first.start <= least_of(sizes, byte), most_of(sizes, byte) < last.end
  claim bounds_edges(image, direction, sizes, byte, edges_of(direction, first, last, 0))

  prove every landing: Landing {
    if may_land(image, direction, sizes, byte, landing) {
      is_in_bounds(edges_of(direction, first, last, 0), landing.size - sizes.first, landing.edge)
    }
  } by {
    stays_between(sizes, byte, landing.size, landing.byte)
    lands_at_next_edge(image, direction, landing)
  }
}

// A whole block can move along its run, by a multiple of its size.
proof fn block_slides(image: Image, run: Run, start: Int, byte: Int, shift: Int) {
  spec end = run.start + (run.end - run.start).round_down(run.block_size)

  require is_run(image, run), shift % run.block_size == 0, (start - run.start) % run.block_size == 0
  require start <= byte < start + run.block_size, run.start <= byte + shift < end

  claim run.start <= start + shift and start + shift + run.block_size <= run.end
  claim is_block(image, start + shift, start + shift + run.block_size)

  adding_a_multiple(start - run.start, shift, run.block_size)
}

proof fn sliding_edges_hold(
  image: Image,
  direction: Direction,
  sizes: Sizes,
  byte: Bounds,
  run: Run,
  low: Span,
  high: Span,
) {
  require can_hold_all(sizes, image),
    stays_in_lap(sizes, byte),
    is_run(image, run),
    byte.low <= byte.high
  require run.start <= least_of(sizes, byte),
    most_of(sizes, byte) < run.start + (run.end - run.start).round_down(run.block_size)
  require byte.slope * sizes.step % run.block_size == 0
  require low.start <= byte.low < low.end,
    (low.start - run.start) % run.block_size == 0,
    low.end == min(low.start + run.block_size, run.end)
  require high.start <= byte.high < high.end,
    (high.start - run.start) % run.block_size == 0,
    high.end == min(high.start + run.block_size, run.end)
  claim bounds_edges(image, direction, sizes, byte, edges_of(direction, low, high, byte.slope))

  block_slides(image, run, high.start, byte.high, 0)
  prove every landing: Landing {
    if may_land(image, direction, sizes, byte, landing) {
      is_in_bounds(
        edges_of(direction, low, high, byte.slope),
        landing.size - sizes.first,
        landing.edge,
      )
    }
  } by {
    growth = landing.size - sizes.first
    shift = byte.slope * growth
    stays_between(sizes, byte, landing.size, byte.low + shift)
    block_slides(image, run, low.start, byte.low, shift)
    block_slides(image, run, high.start, byte.high, shift)
    lands_at_next_edge(image, direction, landing)
  }
}

proof fn same_offset(region: Int, first: Int, second: Int, laps: Int) {
  require region > 0, first == second + laps * region
  claim offset_for(region, first) == offset_for(region, second)

  remainder_is(-first, region, (-second).floor_div(region) - laps, (-second).floor_mod(region))
}

pub proof fn shifted_cut(region: Int, cut: Int, shift: Int) {
  require region > 0
  claim address_of(region, offset_for(region, cut), shift) == offset_for(region, cut - shift)

  remainder_of_sum(-cut, shift, region)
}

proof fn edges_bound_moves(
  image: Image,
  direction: Direction,
  sizes: Sizes,
  cut: Bounds,
  laps: Int,
  byte: Bounds,
  move: Move,
) {
  spec beside = if direction is :forward { 1 } else { 0 }
  spec (edge, extra) = (move.cut, move.extra)

  require byte.low == cut.low - beside - laps * sizes.first,
    byte.high == cut.high - beside - laps * sizes.first,
    byte.slope == cut.slope - laps
  require bounds_edges(image, direction, sizes, byte, edge)
  require if direction is :forward {
    extra.low == edge.low - byte.high - 1
      and extra.high == edge.high - byte.low - 1
      and extra.slope == edge.slope - byte.slope
  } else {
    extra.low == byte.low - edge.high
      and extra.high == byte.high - edge.low
      and extra.slope == byte.slope - edge.slope
  }

  claim bounds_moves(image, direction, sizes, cut, move)

  prove every moving: Moving {
    if is_among(sizes, moving.size)
        and has_cut(sizes, cut, moving.size, moving.offset)
        and is_fewest(image, direction, moving.size, moving.offset, moving.extra) {
      is_in_bounds(extra, moving.size - sizes.first, moving.extra)
        and has_cut(
          sizes,
          edge,
          moving.size,
          moved_by(direction, moving.size, moving.offset, moving.extra),
        )
    }
  } by {
    (size, growth) = (moving.size, moving.size - sizes.first)
    found = cut_from(cut.low + cut.slope * growth, size, moving.offset)
    cut_is_at_offset(cut.low + cut.slope * growth, size, moving.offset)
    from = found - laps * size
    same_offset(size, found, from, laps)
    away = if direction is :forward { -moving.extra } else { moving.extra }
    prove may_land(image, direction, sizes, byte, Landing {
      size,
      byte: from - beside,
      edge: from - away,
    })

    shifted_cut(size, from, away)
    any_cut_will_do(sizes, edge, size, from - away)
  }
}
