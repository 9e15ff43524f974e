// Why moving to the edge of a block takes the fewest bytes that suit an image's layout.
part of layout

// Whether the region's end may fall just before this byte.
spec fn is_edge(image: Image, cut: Int) -> Bool {
  column = cut % image.row
  cut % image.align == 0
    and (cut >= size_of(image) or match image.whole {
      :byte => true
      :pixel => column % image.pixel == 0 or column >= image.width * image.pixel
      :row => column == 0
    })
}

// Where an image starts, if this byte of it lands at address 0.
pub spec fn offset_for(region: Int, cut: Int) -> Int { address_of(region, 0, -cut) }

// The image could be in a region of this size.
pub spec fn can_hold(region: Int, image: Image) -> Bool {
  size_of(image) <= region and region % image.align == 0
}

proof fn address_after_cut(region: Int, cut: Int, byte: Int) {
  require 0 <= byte < region, 0 <= cut <= region
  claim address_of(region, offset_for(region, cut), byte)
    == if byte < cut { region - cut + byte } else { byte - cut }

  remainder_of_sum(-cut, byte, region)
  if byte < cut { remainder_is(byte - cut, region, -1, region - cut + byte) }
}

proof fn aligned_at_edge(image: Image, region: Int, cut: Int) {
  require can_hold(region, image), 0 <= cut <= region
  claim is_aligned(image, region, offset_for(region, cut)) == (cut % image.align == 0)

  prove every y in 0..image.height {
    (address_of(region, offset_for(region, cut), y * image.row) % image.align == 0)
      == (cut % image.align == 0)
  } by {
    mul_monotonic(y + 1, image.height, image.row)
    address_after_cut(region, cut, y * image.row)
    product_is_multiple(y, image.row, image.align)
    adding_a_multiple(-cut, y * image.row, image.align)
    adding_a_multiple(y * image.row - cut, region, image.align)
  }

  prove (address_of(region, offset_for(region, cut), 0 * image.row) % image.align == 0)
    == (cut % image.align == 0)
}

proof fn row_is_cut(image: Image, region: Int, cut: Int, y: Int) {
  require can_hold(region, image), 0 <= cut <= region, 0 <= y < image.height
  claim (address_of(region, offset_for(region, cut), y * image.row) + image.row > region)
    == (y == cut / image.row and cut % image.row != 0)

  mul_monotonic(y + 1, image.height, image.row)
  address_after_cut(region, cut, y * image.row)
  if y * image.row < cut < (y + 1) * image.row {
    division_is_unique(cut, image.row, y, cut - y * image.row)
  }
}

proof fn pixel_is_cut(image: Image, region: Int, cut: Int, x: Int, y: Int) {
  require can_hold(region, image), 0 <= cut <= region, 0 <= x < image.width, 0 <= y < image.height
  claim (address_of(region, offset_for(region, cut), y * image.row + x * image.pixel) + image.pixel
      > region)
    == (y == cut / image.row
      and x == cut % image.row / image.pixel
      and cut % image.row % image.pixel != 0)

  start = y * image.row + x * image.pixel
  mul_monotonic(y + 1, image.height, image.row)
  mul_monotonic(x + 1, image.width, image.pixel)
  address_after_cut(region, cut, start)
  if start < cut < start + image.pixel {
    division_is_unique(cut, image.row, y, cut - y * image.row)
    division_is_unique(cut % image.row, image.pixel, x, cut - start)
  }
}

proof fn suits_at_edge(image: Image, region: Int, cut: Int) {
  require can_hold(region, image), 0 <= cut <= region
  claim suits_layout(image, region, offset_for(region, cut)) == is_edge(image, cut)

  aligned_at_edge(image, region, cut)
  offset = offset_for(region, cut)
  (cut_x, cut_y) = (cut % image.row / image.pixel, cut / image.row)
  quotient_bound(cut, image.row, image.height)
  quotient_bound(cut % image.row, image.pixel, image.width)
  if image.whole is :row {
    if cut_y < image.height and cut % image.row != 0 {
      row_is_cut(image, region, cut, cut_y)
      prove not is_uncut(image, region, offset)
    } else {
      prove every y in 0..image.height {
        address_of(region, offset, y * image.row) + image.row <= region
      } by {
        row_is_cut(image, region, cut, y)
      }
    }
  } else if image.whole is :pixel {
    if cut_y < image.height and cut_x < image.width and cut % image.row % image.pixel != 0 {
      pixel_is_cut(image, region, cut, cut_x, cut_y)
      prove not is_pixel_whole(image, region, offset, cut_x, cut_y)
      prove not is_uncut(image, region, offset)
    } else {
      prove every y in 0..image.height {
        every x in 0..image.width { is_pixel_whole(image, region, offset, x, y) }
      } by {
        pixel_is_cut(image, region, cut, x, y)
      }
    }
  }
}

// The run's edges are its own end, and each multiple of its block size from its start.
spec fn is_run(image: Image, run: Run) -> Bool {
  run.start % image.align == 0
    and run.end % image.align == 0
    and is_edge(image, run.end)
    and every cut in run.start..run.end {
      is_edge(image, cut) == ((cut - run.start) % run.block_size == 0)
    }
}

proof fn edges_are_aligned(image: Image, start: Int, cut: Int) {
  require start % image.align == 0
  claim ((cut - start) % image.align == 0) == (cut % image.align == 0)

  adding_a_multiple(cut - start, start, image.align)
}

proof fn row_starts_are_edges(image: Image, cut: Int) {
  require cut % image.row == 0
  claim is_edge(image, cut)

  multiple_of_multiple(cut, image.row, image.align)
}

spec fn pixels_end(image: Image) -> Int { (image.width * image.pixel).round_up(image.align) }

proof fn pixels_end_in_row(image: Image) {
  claim pixels_end(image) <= image.row

  if pixels_end(image) > image.row {
    multiples_are_apart(image.row, pixels_end(image), image.align)
  }
}

// Within a row that may be cut between its pixels, only the column counts.
proof fn edges_in_row(image: Image, row_start: Int, column: Int) {
  require image.whole is :pixel, 0 <= row_start < size_of(image), row_start % image.row == 0
  require 0 <= column <= image.row
  claim ((row_start + column) % image.align == 0) == (column % image.align == 0)
  claim is_edge(image, row_start + column)
    == (column % image.align == 0 and (column % image.pixel == 0 or column >= pixels_end(image)))

  pixels_end_in_row(image)
  multiple_of_multiple(row_start, image.row, image.align)
  adding_a_multiple(column, row_start, image.align)
  adding_a_multiple(column, row_start, image.row)
  product_is_multiple(image.height, image.row, image.row)
  multiples_are_apart(row_start, size_of(image), image.row)
  if column % image.align == 0 and column < pixels_end(image) {
    multiples_are_apart(column, pixels_end(image), image.align)
  }
}

proof fn slack_is_a_run(image: Image, row_start: Int, run: Run) {
  require image.whole is :pixel, 0 <= row_start < size_of(image), row_start % image.row == 0
  require run.start == row_start + pixels_end(image),
    run.end == row_start + image.row,
    run.block_size == image.align
  claim is_run(image, run)

  pixels_end_in_row(image)
  edges_in_row(image, row_start, pixels_end(image))
  edges_in_row(image, row_start, image.row)
  prove every cut in run.start..run.end {
    is_edge(image, cut) == ((cut - run.start) % run.block_size == 0)
  } by {
    edges_in_row(image, row_start, cut - row_start)
    edges_are_aligned(image, run.start, cut)
  }
}

proof fn pixels_are_a_run(image: Image, run: Run) {
  require image.whole is :pixel, run.start < size_of(image), run.start % image.row == 0
  require run.end == run.start + pixels_end(image),
    run.block_size == image.align / image.align.gcd(image.pixel) * image.pixel
  claim is_run(image, run)

  pixels_end_in_row(image)
  edges_in_row(image, run.start, 0)
  edges_in_row(image, run.start, pixels_end(image))
  prove every cut in run.start..run.end {
    is_edge(image, cut) == ((cut - run.start) % run.block_size == 0)
  } by {
    edges_in_row(image, run.start, cut - run.start)
    common_multiples(image.align, image.pixel, cut - run.start)
  }
}

spec fn is_block(image: Image, start: Int, end: Int) -> Bool {
  is_edge(image, start)
    and is_edge(image, end)
    and every cut in start + 1..end { not is_edge(image, cut) }
}

proof fn block_of_run(image: Image, run: Run, start: Int) {
  require is_run(image, run),
    run.start <= start < run.end,
    (start - run.start) % run.block_size == 0
  claim is_block(image, start, min(start + run.block_size, run.end))

  adding_a_multiple(run.block_size, start - run.start, run.block_size)
  prove every cut in start + 1..min(start + run.block_size, run.end) {
    not is_edge(image, cut)
  } by {
    adding_a_multiple(cut - start, start - run.start, run.block_size)
  }
}

// Where an image starts, if it's moved from `offset` by so many bytes, away from its input.
pub spec fn moved_by(direction: Direction, region: Int, offset: Int, extra: Int) -> Int {
  address_of(region, offset, if direction is :forward { -extra } else { extra })
}

pub spec fn is_fewest(
  image: Image,
  direction: Direction,
  region: Int,
  offset: Int,
  extra: Int,
) -> Bool {
  extra >= 0
    and suits_layout(image, region, moved_by(direction, region, offset, extra))
    and every fewer in 0..extra {
      not suits_layout(image, region, moved_by(direction, region, offset, fewer))
    }
}

// `byte` is at the last address going forward, and at the first going backward.
proof fn nearest_edge_is_fewest(
  image: Image,
  direction: Direction,
  region: Int,
  offset: Int,
  byte: Int,
  start: Int,
  end: Int,
) {
  spec cut = if direction is :forward { byte + 1 } else { byte }
  spec edge = if direction is :forward { end } else { start }
  spec extra = (edge - cut).abs()

  require can_hold(region, image),
    is_block(image, start, end),
    0 <= start <= byte < end,
    byte < region
  require offset == offset_for(region, cut)

  claim end <= region
  claim is_fewest(image, direction, region, offset, extra)
  claim moved_by(direction, region, offset, extra) == offset_for(region, edge)

  prove is_edge(image, region)
  remainder_of_sum(-cut, cut - edge, region)
  suits_at_edge(image, region, edge)
  prove every fewer in 0..extra {
    not suits_layout(image, region, moved_by(direction, region, offset, fewer))
  } by {
    moved = if direction is :forward { cut + fewer } else { cut - fewer }
    remainder_of_sum(-cut, cut - moved, region)
    suits_at_edge(image, region, moved)
  }
}

// A buffer at either end of the region doesn't wrap, so it suits any layout.
pub proof fn either_end_suits(image: Image, region: Int) {
  require can_hold(region, image)
  claim suits_layout(image, region, 0) and suits_layout(image, region, region - size_of(image))

  product_is_multiple(image.height, image.row, image.align)
  remainder_is(-size_of(image), region, -1, region - size_of(image))
  suits_at_edge(image, region, 0)
  suits_at_edge(image, region, size_of(image))
}

// What follows is about trends.

pub spec fn after_growth(trend: Trend, growth: Int) -> Int { trend.now + trend.slope * growth }

// In the larger region, the image takes `extra` bytes to suit, which move it from `cut` to `moved`.
pub spec fn follows(
  image: Image,
  direction: Direction,
  region: Int,
  cut: Trend,
  extra: Trend,
  moved: Trend,
  growth: Int,
) -> Bool {
  size = region + growth
  offset = offset_for(size, after_growth(cut, growth))
  is_fewest(image, direction, size, offset, after_growth(extra, growth))
    and moved_by(direction, size, offset, after_growth(extra, growth))
      == offset_for(size, after_growth(moved, growth))
}

proof fn same_offset(region: Int, first: Int, second: Int, turns: Int) {
  require region > 0, first == second + turns * region
  claim offset_for(region, first) == offset_for(region, second)

  remainder_is(-first, region, (-second).floor_div(region) - turns, (-second).floor_mod(region))
}

// A block of `align` bytes can move along its run, by a multiple of that.
proof fn block_slides(image: Image, run: Run, start: Int, byte: Int, shift: Int) {
  require is_run(image, run), run.block_size == image.align, shift % image.align == 0
  require run.start <= start <= byte < min(start + image.align, run.end),
    (start - run.start) % image.align == 0
  require run.start <= byte + shift < run.end
  claim start + image.align <= run.end and start + shift >= 0
  claim is_block(image, start + shift, start + shift + image.align)

  edges_are_aligned(image, run.start, start)
  adding_a_multiple(start, shift, image.align)
  edges_are_aligned(image, run.start, start + shift)
  multiples_are_apart(start, run.end, image.align)
  multiples_are_apart(start + shift, run.end, image.align)
  if start + shift < run.start { multiples_are_apart(start + shift, run.start, image.align) }
  block_of_run(image, run, start + shift)
}
