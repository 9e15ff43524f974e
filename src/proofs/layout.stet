// Why moving to the edge of a block takes the fewest bytes that suit an image's layout.
part of layout

// Whether the region's end may fall just before this byte.
pub spec fn is_edge(image: Image, cut: Int) -> Bool {
  column = cut % image.row
  cut % image.align == 0
    and (cut >= size_of(image) or match image.whole {
      :byte => true
      :pixel => column % image.pixel == 0 or column >= image.width * image.pixel
      :row => column == 0
    })
}

// Where an image starts, if this byte of it lands at address 0.
pub spec fn offset_for(region: Int, cut: Int) -> Int { address_of(region, 0, -cut) }

// The image could be in a region of this size.
pub spec fn can_hold(region: Int, image: Image) -> Bool {
  size_of(image) <= region and region % image.align == 0
}

proof fn address_after_cut(region: Int, cut: Int, byte: Int) {
  require 0 <= byte < region, 0 <= cut <= region
  claim address_of(region, offset_for(region, cut), byte)
    == if byte < cut { region - cut + byte } else { byte - cut }
}

proof fn aligned_at_edge(image: Image, region: Int, cut: Int) {
  require can_hold(region, image), 0 <= cut <= region
  claim is_aligned(image, region, offset_for(region, cut)) == (cut % image.align == 0)

  prove every y in 0..image.height {
    (address_of(region, offset_for(region, cut), y * image.row) % image.align == 0)
      == (cut % image.align == 0)
  }

  prove (address_of(region, offset_for(region, cut), 0) % image.align == 0)
    == (cut % image.align == 0)
}

proof fn row_is_cut(image: Image, region: Int, cut: Int, y: Int) {
  require can_hold(region, image), 0 <= cut <= region, 0 <= y < image.height
  claim (address_of(region, offset_for(region, cut), y * image.row) + image.row > region)
    == (y == cut / image.row and cut % image.row != 0)

  address_after_cut(region, cut, y * image.row)
}

proof fn suits_at_edge(image: Image, region: Int, cut: Int) {
  require can_hold(region, image), 0 <= cut <= region
  claim suits_layout(image, region, offset_for(region, cut)) == is_edge(image, cut)

  aligned_at_edge(image, region, cut)
  offset = offset_for(region, cut)
  (cut_x, cut_y) = (cut % image.row / image.pixel, cut / image.row)
  quotient_bound(cut, image.row, image.height)
  quotient_bound(cut % image.row, image.pixel, image.width)
  if image.whole is :row {
    if cut_y < image.height and cut % image.row != 0 { row_is_cut(image, region, cut, cut_y) }
  } else if image.whole is :pixel {
    if cut_y < image.height and cut_x < image.width and cut % image.row % image.pixel != 0 {
      prove not is_pixel_whole(image, region, offset, cut_x, cut_y)
    }
  }
}

// The run's edges are its own end, and each multiple of its block size from its start.
pub spec fn is_run(image: Image, run: Run) -> Bool {
  run.start % image.align == 0
    and run.end % image.align == 0
    and is_edge(image, run.end)
    and every cut in run.start..run.end {
      is_edge(image, cut) == ((cut - run.start) % run.block_size == 0)
    }
}

spec fn pixels_end(image: Image) -> Int { (image.width * image.pixel).round_up(image.align) }

// Within a row that may be cut between its pixels, only the column counts.
proof fn edges_in_row(image: Image, row_start: Int, column: Int) {
  require image.whole is :pixel, 0 <= row_start < size_of(image), row_start % image.row == 0
  require 0 <= column <= image.row
  claim ((row_start + column) % image.align == 0) == (column % image.align == 0)
  claim is_edge(image, row_start + column)
    == (column % image.align == 0 and (column % image.pixel == 0 or column >= pixels_end(image)))

  adding_a_multiple(column, row_start, image.align)
  adding_a_multiple(column, row_start, image.row)
  if column % image.align == 0 and column < pixels_end(image) {
    multiples_are_apart(column, pixels_end(image), image.align)
  }
}

spec fn least_multiple(image: Image) -> Int {
  image.align / image.align.gcd(image.pixel) * image.pixel
}

proof fn pixels_are_a_run(image: Image, run: Run) {
  require image.whole is :pixel, run.start < size_of(image), run.start % image.row == 0
  require run.end == run.start + pixels_end(image), run.block_size == least_multiple(image)
  claim is_run(image, run)

  edges_in_row(image, run.start, pixels_end(image))
  prove every cut in run.start..run.end {
    is_edge(image, cut) == ((cut - run.start) % run.block_size == 0)
  } by {
    edges_in_row(image, run.start, cut - run.start)
    common_multiples(image.align, image.pixel, cut - run.start)
  }
}

proof fn rows_are_a_run(image: Image, run: Run) {
  require image.whole is :pixel, run.start == 0, run.end == size_of(image)
  require run.block_size == least_multiple(image),
    run.block_size == image.align or image.row == image.width * image.pixel
  claim is_run(image, run) and run.block_size <= image.row

  common_multiples(image.align, image.pixel, image.row)
  prove image.row % run.block_size == 0
  prove every cut in 0..run.end { is_edge(image, cut) == (cut % run.block_size == 0) } by {
    column = cut % image.row

    // Whichever row the cut is in, only its column counts.
    edges_in_row(image, cut - column, column)
    common_multiples(image.align, image.pixel, column)
    adding_a_multiple(column, cut / image.row * image.row, run.block_size)
  }
}

pub spec fn is_block(image: Image, start: Int, end: Int) -> Bool {
  is_edge(image, start)
    and is_edge(image, end)
    and every cut in start + 1..end { not is_edge(image, cut) }
}

pub proof fn block_of_run(image: Image, run: Run, start: Int) {
  require is_run(image, run),
    run.start <= start < run.end,
    (start - run.start) % run.block_size == 0
  claim is_block(image, start, min(start + run.block_size, run.end))
}

// Where an image starts, if it's moved from `offset` by so many bytes, away from its input.
pub spec fn moved_by(direction: Direction, region: Int, offset: Int, extra: Int) -> Int {
  address_of(region, offset, if direction is :forward { -extra } else { extra })
}

pub spec fn is_fewest(
  image: Image,
  direction: Direction,
  region: Int,
  offset: Int,
  extra: Int,
) -> Bool {
  extra >= 0
    and suits_layout(image, region, moved_by(direction, region, offset, extra))
    and every fewer in 0..extra {
      not suits_layout(image, region, moved_by(direction, region, offset, fewer))
    }
}

// `byte` is at the last address going forward, and at the first going backward.
pub proof fn nearest_edge_is_fewest(
  image: Image,
  direction: Direction,
  region: Int,
  offset: Int,
  byte: Int,
  start: Int,
  end: Int,
) {
  spec cut = if direction is :forward { byte + 1 } else { byte }
  spec edge = if direction is :forward { end } else { start }
  spec extra = (edge - cut).abs()

  require can_hold(region, image),
    is_block(image, start, end),
    0 <= start <= byte < end,
    byte < region
  require offset == offset_for(region, cut)

  claim end <= region
  claim is_fewest(image, direction, region, offset, extra)
  claim moved_by(direction, region, offset, extra) == offset_for(region, edge)

  prove is_edge(image, region)
  remainder_of_sum(-cut, cut - edge, region)
  suits_at_edge(image, region, edge)
  prove every fewer in 0..extra {
    not suits_layout(image, region, moved_by(direction, region, offset, fewer))
  } by {
    moved = if direction is :forward { cut + fewer } else { cut - fewer }
    suits_at_edge(image, region, moved)
  }
}

// A buffer at either end of the region doesn't wrap, so it suits any layout.
pub proof fn either_end_suits(image: Image, region: Int) {
  require can_hold(region, image)
  claim suits_layout(image, region, 0) and suits_layout(image, region, region - size_of(image))

  suits_at_edge(image, region, 0)
  suits_at_edge(image, region, size_of(image))
}
